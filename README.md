# How Did You Know That

A time loop puzzle, as a web page. The Duke dies at noon, the bell resets the palace, and only you remember. But the courtiers arrest anyone who knows too much, so before you use a secret, you have to be seen finding it out some innocent way, by someone who'll pass that on in time.

Pick a room on the plan to walk there, and choose what to do from the panel beside it. Each move takes two minutes, and the clock waits for you. The notebook has your secrets, who can explain each one, and hints if you want them. The timetable shows where gossip would travel. After a bell, you can retrace any part of the last hour. The game is saved in your browser.

    stet run --watch    # serves it at http://127.0.0.1:8080
    stet test           # runs the tests, a few of them in Chromium
    stet prove          # proves the claims
    stet release        # writes the site to site/dist

It's written in Stet, whose pages are experimental. It has been tried only in Chromium.

## The rules

- Reading a notice or having a chat gives a *cover story* to everyone in the room. It explains one secret, but doesn't teach it. You learn secrets by prying when you're alone, and from how the Duke dies.
- Courtiers who share a room pass on all their stories. Father Anselm and the Count only listen.
- If you use a secret, and someone who sees it has no story for it, they challenge you. A hidden way is seen from both ends. What nobody sees needs no explanation.
- Every challenge names the fact, the time and the room.
- You can answer by naming what you did and a witness, which costs ten minutes. Any other answer, or a witness who can't or won't bear you out before noon, gets you arrested.
- The bell keeps your notebook, and erases every cover story.
- You win by giving the Duke all three warnings in one hour.

## What's proved

These are claims in site/src/rules, and hold for every sequence of moves.

- Using a secret gets you challenged exactly when someone who sees it has no story for it. Nothing else gets you challenged.
- The challenger is such a person, and the challenge holds the fact that you used, and the time and room in which you used it.
- Anyone who was in the room when you read a notice or had a chat has that story for the rest of the hour.
- Every story is about something that you did in this hour. It starts with someone who was there, and is passed on only by people who talk, either in the same room or by a signed note.
- A round of gossip reaches everyone who shares a room with a talker who has the story, and nobody else.
- An answer frees you exactly when it fits the fact, the witness has that story and will talk, and there's time to send for them.
- For each deed that you get away with, everyone who saw it had a story for it from this hour. A warning counts only if the Duke was there.
- No move and no bell takes anything out of the notebook. After a bell it's eleven o'clock, you're in the Courtyard, and there are no stories.

## What's only tested

- That there's a round of gossip in every turn, and who can see each deed. Random games are compared with a separate, plain model.
- The palace itself: its doors, its routines, which moves can be made where, and which notice explains which secret. The proofs take those as given.
- That the game can be won. A search of every hour without a challenge finds that one needs a hidden way, and that either will do.
- That word is never later than the timetable forecasts, and that a saved game comes back as it was.
- What the page says and draws, including the wording of a challenge. Page tests play from the first loop to the inquiry, and read it back. No test listens to the bell.

## The code

In site/src, rules/ has the game, with no page in it. words/ has its prose, and views/ draws it. session.stet holds the game that's being played. **All of them spoil the puzzle.**

The page uses Stet's look, icons, dialogs, tabs, tooltips and shortcuts. It leaves out these parts:

- extra/data_table, since the timetable is a chart with gossip drawn across its lanes, and has nothing to sort or filter.
- extra/zoomable, since the whole plan fits on a phone, and a click on it is a move.
- extra/undo, since the only way back is the bell.
- Toasts, since what happens has to stay on the screen until your next move.

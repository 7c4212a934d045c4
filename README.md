# How Did You Know That

A time loop puzzle, as a web page. The Duke dies at noon, the bell resets the palace, and only you remember. But the courtiers arrest anyone who knows too much, so before you use a secret, you have to be seen finding it out some innocent way, by someone who'll pass that on in time.

Pick a room on the plan to walk there, and choose what to do from the panel beside it. Each move takes two minutes, and the clock waits for you. The notebook has your secrets, who can explain each one, and hints if you want them. The timetable shows where gossip would travel. Once in an hour, you can send a servant on an errand, with all their gossip. If you make a wrong move, you can take it back. After a bell, you can retrace any part of the last hour. Once you've won, there's a best time to beat. The game is saved in your browser.

    stet run --watch    # serves it at http://127.0.0.1:8080
    stet test           # runs the tests, a few of them in Chromium
    stet test --scripts # runs test/legibility.py too, which needs Python
    stet prove          # proves the claims
    stet release        # writes the site to site/dist

It's written in Stet, whose pages are experimental. It has been tried only in Chromium.

## The rules

- Reading a notice or having a chat gives a *cover story* to everyone in the room. It explains one secret, but doesn't teach it. You learn secrets by prying when you're alone, and from how the Duke dies.
- Courtiers who share a room pass on all their stories. Father Anselm and the Count only listen.
- If you use a secret, and someone who sees it has no story for it, they challenge you. A hidden way is seen from both ends. Nobody challenges what nobody sees, even someone who is there when you come out.
- Every challenge names the fact, the time and the room.
- You can answer by naming what you did and a witness, which costs ten minutes. Any other answer, or a witness who can't or won't bear you out by noon, gets you arrested.
- The witness's note counts from its arrival, ten minutes after the challenge. Everyone who saw the deed reads it then, wherever they are, and can first pass it on two minutes later. Someone who has heard the story by gossip by then, even in that same turn, keeps that account. You see nobody while you wait.
- The bell keeps your notebook, and erases every cover story.
- You win by giving the Duke all three warnings in one hour.
- The inquiry then asks about every miracle. An unseen one is explained if any courtier, even one who only listens, had a story for that fact when you did it, and the earliest such story is quoted. If nobody had, the page warns you on the spot, and the verdict is "The file stays open". Otherwise you're "Above suspicion" if you were never challenged, and "Cleared, with a note on file" if you were.
- When you look at an earlier time, the plan draws you, and lights your room, where you were then. While you waited for a note, that's where you were challenged. For a later time you stay where you are, and a walk always starts from there.
- If the timetable doesn't show a story reaching the Captain or the Duke, the notebook says whose plans to ask: his own, and those of each talker who has the story, if any of their turns to come is unknown.
- The timetable names all eight courtiers, and says "Not met" in the lane of one whom you've never seen. It gives a room's full name where it fits, and otherwise two letters, which are in a key below it. The past is shaded, but the names in it are as bright as the rest. In a high-contrast theme the timetable takes the theme's colors, and marks a turn away from the round in its highlight color.
- Retracing isn't offered after an hour of nothing but waiting.
- Every tab plays the same game. If a tab has missed what you did in another, your next choice there only brings it up to date.
- An hour is saved as its moves. If they can't all be repeated, it goes back to the first that can't, and loses what the rest had taught you. The page says so, with the time, in the room's panel and in any dialog that has stopped the hour, until your next move, answer or bell, or until you take a move back.
- If the browser can't save, the game goes on in that tab, and a reload goes back to what was last saved, even a move that you've since taken back.
- Once it can save again, that tab's next choice saves all that it has. But if another tab has changed the game meanwhile, the choice only brings it up to date, and the page says that its unsaved moves were dropped, until the choice after that. Storage that's been cleared, or a save that can't be read, doesn't count as such a change.
- A save that can't be read starts a new game, with a notice. Its text is kept in the browser, but the page can't bring it back.

**Errands**

- Once in an hour, you can send Pia or Tam from your room to any other that you've been in, in any loop, if their whole hour is in your notebook. It takes two minutes, is no miracle, and gives nobody a story. You can send them even if the bell will ring before they arrive.
- They set off at once, a room every two minutes, by the fewest doors, and stay for four minutes. After that, every two minutes, they move one room toward wherever they'd usually be at that new time. They may pass the Duke's door, but use no hidden way. Of two ways that are as short, they take the next room whose full name comes first in the alphabet.
- They gossip, chat, watch, challenge and prevent prying where they really are. Pia can chat about her dusting only once she has reached the Throne Room in this hour. Nobody else's hour changes, and the bell puts everyone back on their round.
- While you're choosing where to send someone, a room on the plan picks that room, and doesn't walk you there. Cancelling costs nothing, and any move cancels too.
- Before you confirm, the page draws their way, and says when they'd arrive and whom the notebook says they'd meet, in the order of meeting. That covers the way there, the whole stay, and each later turn before they're back on their round. It leaves out the turn in which you send them, and noon.
- The plan, the timetable and the forecasts show this hour as it really is. A turn is marked if the servant is in another room than usual.

**Taking back**

- "Take back", or Z, undoes your last move, whatever it was. The clock goes back two minutes, everyone is where they were, and the courtiers have just the stories that they had then. The move leaves no warning, no errand, and no line in "This hour" or the inquiry.
- You can go on as far as 11:00, in the same loop, at no cost to your verdict or your best time. Each step of a long walk or wait is one move, and so is each retraced move. There's no redo.
- Your notebook keeps whatever the move taught you, as it does at a bell: a secret, a lead, a room, a sighting or someone's plans. Only starting over erases any of it.
- A slip stands. Nothing can be taken back in an interrogation, or from before a witness's note arrived, even in a retraced hour. Nor can anything once the hour is over.
- A press also stops a long walk, cancels an errand that you're choosing, and brings the plan back to the present. With nothing to take back, the button is disabled and Z does none of this.
- Like the other keys, Z does nothing in a dialog or the timetable's list of names. It does work in an errand's list of rooms, which has the focus while you choose.

**Best time**

- From the moment of winning, the notebook keeps your earliest win above suspicion, by the clock at the end of the winning move. Other verdicts don't count, and a tie isn't a new best. Only starting over erases it.
- In later hours your goal is to beat it, until you reach 11:30, which is the earliest possible.
- A save from before best times has none, unless it stopped at a win above suspicion, which then counts.

**Controls**

- "Take back" and "Wait" stay where they are on the screen when they're pressed, so another press there is the same move, or does nothing. In a window under 1200 pixels wide, they're in a bar at its foot, which no dialog or notice covers.
- However a new hour begins, even from another tab, the focus goes to the room's panel. So Enter and Space do nothing until you choose a control, and the letter keys work at once.
- A click goes through a tip, or the plan's banner, to the room or spot under the pointer. A tip closes when the game moves on, and when the pointer comes to another room or spot.

## What's proved

These hold for every sequence of moves. One that you've taken back counts as never made, except in your notebook. Most are claims on `Game` and `Game.play` in site/src/rules/game.stet, and on `Save` in save.stet, which is what the page changes and shows.

"The save" here is what the page hands to the browser. That the browser keeps it, and that a reload or another tab gets it back, is only tested. If a save fails, is cut short or can't be read, you can lose moves, lines of your notebook and your best time, and a move that you took back can return.

**Challenges**

- Using a secret gets you challenged exactly when someone sees it who has neither seen nor been told of anything that explains it. Nothing else gets you challenged.
- A deed is seen by those in your room, by those at the far end of a hidden way, and by nobody else.
- The challenger saw the deed, and has no story for it. The challenge names the fact that you used, and the time and room in which you used it.
- An answer frees you exactly when it fits the fact, the witness has that story and will talk, and there are ten minutes left. Any other answer gets you arrested, and nothing else does.
- You get away with a deed only if everyone who saw it has a story for it from this hour. They had it at the time, or by the time that your witness's note came. If anyone saw the deed, the inquiry can quote only their stories.

**Errands**

- Every courtier moves by one door at most in two minutes, and never by a hidden way, whatever the errand.
- You can send someone exactly when they're Pia or Tam, they're in your room, their whole hour is in your notebook, you've been in the other room, and you've sent nobody in this hour. Sending is no miracle, and gives nobody a story.
- An errand moves nobody but the servant, and not before they're sent. No other move starts or ends one, and there's none after the bell, unless retracing repeats it.
- All that's said here of seeing, gossip, chatting and prying goes by where people really are in this hour. Pia can chat about her dusting exactly when she's in your room and has been in the Throne Room. Which rooms an errand takes her or Tam through is only tested.

**The inquiry**

- There's a verdict exactly when you've won. It's "The file stays open" exactly when you used a secret for which no courtier had a story at that time. It's "Above suspicion" exactly when you did no such thing, and answered no challenge.
- A deed has a story to quote exactly when some courtier had one at the time. For an unseen deed, no story for that fact is earlier than the one quoted.
- When you're above suspicion, every story that can be quoted was known by the time of its deed.

**Best time**

- Your best time is the one that you woke with, unless this hour has been won above suspicion and sooner, when it's the time of that win. No move, bell or retracing makes it later or erases it, in the game or in its save.
- It's a new best exactly when you've won above suspicion, and had no best time or a later one.
- Until you win a later hour, your goal is to beat it, unless it's 11:30 or you know of no way into the Study.

**Taking back**

- You can take back your last move exactly when it wasn't an answer, didn't get you challenged, and didn't end the hour.
- The hour and its list of moves are then just as they were before that move: the clock, two minutes earlier, your room, every courtier's stories, the warnings, the other deeds and the errand. It's the same loop.
- The move is gone from the save too.
- In an interrogation, under arrest, or whenever there's nothing to take back, the save stays as it was. No answer is ever taken back, so neither is its note, or anything before it.
- Your notebook neither loses nor gains a line, and your best time stays as it was.

**Gossip**

- A courtier has a story exactly when, in this hour, they saw you read that notice or have that chat, read a witness's note about it, or were told of it. A note comes ten minutes after the challenge.
- Every two minutes, each courtier who talks tells everyone in their room, even while you wait for a note.
- Every story has a chain that starts with someone who was there, and is passed on only by people who talk, either in the same room or by a signed note. Nobody passes it on until two minutes after it reached them, and a note arrives no sooner than ten minutes after its writer knew. A note gives nothing to someone who already has that story.
- Word is never later than the timetable forecasts, unless you then send a servant on an errand, or take a move back. Each teller that it names has the story, talks, and is in the listener's room.

**The notebook and the bell**

- A secret goes in the notebook exactly when you pry where it's hidden, which you can do only alone, or when the Duke dies of it. No move teaches a danger, and a bell teaches only the first one that he wasn't warned of.
- Leads come only from notices, chats and arrests, rooms from being in them, and sightings from looking around, asking and being challenged.
- No move, bell or retracing takes anything out of the notebook, in the game or in its save.
- After a bell it's eleven o'clock, you're in the Courtyard, and there are no stories. The bell does nothing until the hour is over.
- Retracing repeats every move that you made before the chosen time, and no other. It teaches no new secret, and the only stories are those that the repeated moves earn.
- After each move or bell, the save holds just the game that was played, and writing it as text and reading it back changes nothing.
- A move that's refused leaves the save as it was. Saved moves that couldn't be repeated are dropped from it when you next make one.

**Moves**

- You can use a secret only if it's in your notebook, and only where it's of use. You can walk, wait, read, chat, pry and ask plans exactly when the rules allow it. In an interrogation you can only answer.
- A move takes two minutes and a witness takes ten. The clock stops for a challenge or an arrest.
- When you look at an earlier time, the game gives the room that you were in then. That the plan draws you there is only tested.
- You've won exactly when you've given all three warnings to the Duke's face in this hour, and got away with them.
- Your goal is to find a way in exactly while you know of no way into the Study. Once you know of one, your goal counts as met exactly when you've won.

**The page** writes to the browser's storage only when you choose to make a move, take one back, ring the bell, mute it or start over, and starts over only after you've agreed. These claims are in site/src/app.stet, and rest on Stet's experimental model of a page.

## What's only tested

The proofs stop at the palace's tables, and at the page.

- The palace itself: its doors, its routines, who is discreet, what can be seen through a door, where each secret is hidden, and which notice explains which secret. The proofs take those as given. Random games are also compared with a separate, plain model of gossip, challenges, errands and taking back.
- Where an errand takes a servant: the shortest way, the alphabet, the stay and the catching up. Every possible errand is compared with the model, turn by turn.
- That the game can be won. A search of every hour above suspicion finds that with no errand it needs a hidden way, and that either will do. With every errand as well, it finds a win at 11:30 and none sooner. One hour is played in which an errand stands in for a hidden way.
- That the forecast leaves nobody out, once you know every routine, whose plans the notebook says to ask until then, and whom it says a servant would meet.
- That each button makes the right move, that session.stet hands it to the save, and that the page draws the saved game. Fifteen random games are played by the page's own controls, through a bell and with some moves taken back, and read back after every step. Other tests cover reloads, two tabs, a tab that has missed some moves, damaged saves, full storage, and the notice about dropped moves, wherever the hour stops.
- That a tab saves again after a failed save. Ten random games are played in three tabs, while storage fills and is freed.
- What the page says and draws. That includes the names of times, rooms and facts, the rest of a challenge's wording, the reason given for an arrest, who is said to be watching, the warning about an unexplained deed, the verdict's wording and the deeds that it lists, where the plan draws you and a servant, an errand's preview and its marks, the best time's wording, and the timetable's labels. A challenge is read back for every fact, and from the far end of each hidden way. Most of the palace's descriptions and jokes aren't read back. A test counts the bell's tolls, but none hears how it sounds.
- That "Take back" and Z stop a walk, cancel an errand and bring the plan back to the present, and do nothing when there's nothing to take back.
- That "Take back" and "Wait" keep their places, by finger and by mouse in ten sizes of window, and that the bell's dialog stays clear of them. Touch is emulated.
- That Enter and Space make no move in a new hour, for eight ways of beginning one.
- That a tip and a click belong to the room or spot under the pointer, down every column of the plan and through every lane.
- That the timetable's names are drawn over the shade on the past. In the usual look, their contrast was only judged from a picture.
- That every word and mark of the timetable stands out in a light and a dark high-contrast theme, and that the key's mark matches the lanes'. test/legibility.py measures that, in the two themes that Chromium emulates. It also checks that the notice of a failed save can be read, on the page and in the bell's dialog.
- That the hints' answers work, and say where to find any secret, room or plans that they need.
- That an errand can be sent by the keyboard, and on a phone with its way in view.
- That each control of the main screen is in view when Tab reaches it, in a crowded room and at three sizes of window.

A save that's been edited by hand can start an hour with any notebook, and so with any best time, but can't hold a cover story that wasn't earned.

## The code

In site/src, rules/ has the game, with no page in it, and rules/proofs/ has its longer lemmas. words/ has its prose, and views/ draws it. session.stet holds the game that's being played. **All of them spoil the puzzle.**

The page uses Stet's look, icons, dialogs, tabs, tooltips and shortcuts. It leaves out these parts:

- extra/data_table, since the timetable is a chart with gossip drawn across its lanes, and has nothing to sort or filter.
- extra/zoomable, since the whole plan fits on a phone, and a click on it is a move.
- A dialog for choosing an errand, since it would cover the way that's drawn on the plan.
- A combobox for an errand's room, since there are nineteen at most, and a plain list brings up no keyboard on a phone.
- extra/undo, since its history is one tab's, and would put back the old notebook too. The save already has the hour's moves, for every tab and after a reload.
- Toasts, since what happens has to stay on the screen until your next move.

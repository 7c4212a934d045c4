# How Did You Know That

This is a time loop puzzle that you play in a web page. The Duke dies at noon, the bell resets the palace, and only you remember. But the courtiers arrest anyone who knows too much. So before you use a secret, you have to be seen finding it out in some innocent way, by someone who will pass that on in time.

## Starting it

The game is written in Stet. Run this command in the project's folder, and open http://127.0.0.1:8080.

    stet run --watch

Pick a room on the plan to walk there, and choose what to do from the room's panel. The notebook lists your secrets and who can explain each one, and has hints if you want them. The timetable shows where gossip would travel. The game is saved in your browser.

## A first hour

A new game begins at 11:00 in the Courtyard.

1. Press "Guardroom", and then "Force the Captain’s locker". It's 11:04, and the watchword is in your notebook.
2. Press "Courtyard", "Kitchen", "Back Stairs", "Long Gallery" and "Antechamber", which brings you to the Duke's door.
3. Press "Give the watchword". The Captain asks how you knew, and the page says what gave you away:

   > At 11:14, in the Antechamber, you gave the watchword. Nothing that Captain Brandt has seen or been told explains how you knew about the watchword.

4. Answer "A lucky guess". You're arrested, and the guard mentions how an honest person might have known.
5. Press "Sit out the hour", and then "Wake at eleven". It's 11:00 in loop 2. You still know the watchword, and now you know how the Duke died. This time, arrange to be seen finding them out.

## The rules

### The hour

1. Each hour begins at 11:00 in the Courtyard, and ends at noon, with an arrest, or with a win. You win by giving the Duke all three warnings to his face in one hour, and getting away with them.
2. In one move you can walk through a door, wait, read a notice in your room, chat with someone there, ask their plans, pry, use a secret, or send a servant. The clock waits for you to move. Each move takes two minutes, unless it gets you challenged or arrested, which stops the clock.
3. You can use a secret only if it's in your notebook, and only where it's of use. You can pry only when you're alone. Pia can chat about her dusting only once she has reached the Throne Room in this hour.
4. Courtiers keep to the same round in every hour, unless you send one on an errand. They go through at most one door in two minutes, and never use a hidden way. They gossip, chat, watch and prevent prying wherever they really are.

### The notebook and the bell

5. You learn a secret by prying where it's hidden, or when the Duke dies of it. No move teaches one of the three dangers, and a bell teaches only the first one that he wasn't warned of.
6. Leads, which are ways to explain a secret, come only from notices, chats and arrests. Rooms come from being in them, and sightings from looking around, asking plans and being challenged.
7. The bell rings only once the hour is over. It erases every cover story, and puts everyone back on their round. Your notebook survives, and only starting over erases any of it.
8. After a bell, you can retrace the last hour up to a time that you choose. That repeats every move before that time, and no other. It teaches no new secret, and earns only the stories that those moves earn.

### Cover stories and challenges

9. Reading a notice or having a chat gives a *cover story* to everyone in the room. A story explains one secret, but doesn't teach it.
10. Every two minutes, each courtier tells all their stories to everyone in their room. Father Anselm and the Count only listen. Nobody passes a story on until two minutes after it reached them, and nobody gets one except by being there, by gossip or by a witness's note.
11. Using a secret is a *deed*. It's seen by those in your room and those at the far end of a hidden way. Nobody else sees it, not even someone who is there when you come out.
12. You're challenged exactly when someone sees a deed and has no story for it. That person names the fact, the time and the room, and you can do nothing but answer.
13. An answer frees you exactly when you name a notice or chat that fits the fact, and a witness who has that story and will talk, with at least ten minutes left. Any other answer gets you arrested, and nothing else does.
14. The witness's note arrives ten minutes after the challenge. Gossip goes on while you wait, and you see nobody. Everyone who saw the deed reads the note on its arrival, wherever they are. Someone who has heard the story by then, even in that same turn, keeps that account.

### The inquiry and your best time

15. After a win, an inquiry asks about every deed. If anyone saw a deed, it quotes only their stories, which they had at the time or by the time of the note. An unseen deed is explained if any courtier, even one who only listens, had a story for it at the time, and the earliest such story is quoted.
16. The verdict is "The file stays open" if any deed is unexplained. Otherwise it's "Above suspicion" if you weren't challenged in that hour, and "Cleared, with a note on file" if you were.
17. Your best time is your earliest win above suspicion, by the clock at the end of the winning move. It's in the notebook from that moment. Other verdicts don't count, and a tie isn't a new best.
18. Your goal is to find a way into the Study for as long as you know of none. Once you know of one, the goal counts as met exactly when you've won the hour. Until then, if you have a best time, the goal is to beat it, unless it's 11:30, which is the earliest possible.

### Errands

19. Once in an hour, you can send Pia or Tam from your room to any other that you've been in, in any loop, if their whole hour is in your notebook. You can do so even if the bell will ring before they arrive. Sending is no deed, and gives nobody a story.
20. An errand moves nobody but the servant, and not before they're sent. No other move starts or ends one.
21. The servant sets off at once, goes a room every two minutes by the fewest doors, and stays for four minutes. Then, every two minutes, they move one room toward wherever they'd usually be at that new time. They may pass the Duke's door. Of two ways that are as short, they take the next room whose full name comes first in the alphabet.
22. While you're choosing, a room on the plan picks that room, and doesn't walk you there. Cancelling costs nothing, and any move cancels too.
23. Before you confirm, the page draws the servant's way. It says when they'd arrive, and whom the notebook says they'd meet, in order. That covers the way there, the stay and each later turn before they're back on their round, but not the turn in which you send them, or noon.

### Taking back

24. You can take back your last move unless it was an answer, got you challenged, or ended the hour. You can go on as far as 11:00, or the arrival of a witness's note, even in a retraced hour. Each step of a long walk or wait is one move, and so is each retraced move.
25. The hour is then just as it was before that move, in the same loop. That includes the clock, the rooms, the stories, the warnings, the other deeds and the errand. So the move leaves nothing in "This hour", the inquiry or the save, and costs nothing in your verdict. Your notebook and best time stay as they are, with whatever the move taught you.
26. "Take back", or Z, also stops a long walk, cancels an errand that you're choosing, and brings the plan back to the present. With nothing to take back, the button is disabled and Z does none of this. There's no redo.

### What the page shows

27. The plan, the timetable and the forecasts show this hour as it really is, and mark each turn in which a servant is in another room than usual.
28. When you look at an earlier time, the plan draws you and lights your room where you were then. While you waited for a note, that's where you were challenged. For a later time you stay where you are, and a walk always starts from there.
29. The timetable names all eight courtiers, and says "Not met" for one whom you've never seen. It gives a room's full name where that fits, and otherwise two letters, which are in a key. The past is shaded, but its names stay bright. In a high-contrast theme it takes the theme's colors, and marks a turn away in the highlight color.
30. If the timetable doesn't show a story reaching the Captain or the Duke, the notebook says whose plans to ask. It names him and each talker who has the story, if any of their turns to come is unknown.
31. The page warns you on the spot about a deed that nobody could explain. It doesn't offer retracing after an hour of nothing but waiting.

### Controls

32. The letter keys do nothing in a dialog. Z does work in an errand's list of rooms, which has the focus while you choose.
33. "Take back" and "Wait" stay where they are when they're pressed, so another press there is the same move, or does nothing. In a window under 1200 pixels wide, they're in a bar at its foot, which no dialog or notice covers.
34. However a new hour begins, even from another tab, the focus goes to the room's panel. So Enter and Space do nothing until you choose a control, and the letter keys work at once.
35. A click goes through a tip, or the plan's banner, to the room or spot below. A tip closes when the game moves on, and when the pointer comes to another room or spot.

### Saving

36. Every tab plays the same game. If a tab has missed what you did in another, your next choice there only brings it up to date.
37. If the browser can't save, the game goes on in that tab, and its first choice once the browser can save again saves everything. But if another tab has changed the game meanwhile, that choice only catches up, and until the choice after that the page says that the unsaved moves were dropped. Cleared storage and an unreadable save don't count as such a change.
38. An hour is saved as its moves. If they can't all be repeated, it goes back to the first that can't. The page says so, with the time, in the room's panel and in any dialog that has stopped the hour. The notice and the unrepeated moves go when you next move, answer, take back or ring the bell.
39. A save that can't be read starts a new game, with a notice. A save from before best times has none, unless it stopped at a win above suspicion, which then counts.

## What's proved

`stet prove` checks these for every sequence of moves. A move that you've taken back counts as never made, except in your notebook. The proofs are about the game that the page is given to draw. They take the palace's tables as given, and stop short of the page's buttons and words.

- You can make just the moves that the rules allow, each takes its time, and you win only by the three warnings (rules 1 to 4).
- The notebook gains only what you've earned and never loses a line, and retracing repeats your hour exactly (rules 5 to 8).
- Who has a story, who challenges you and which answers free you are exactly as the rules say (rules 9 to 14). Every story has a chain of tellers back to someone who was there, and a note replaces nobody's story. That gossip comes before a note in the same turn is only tested.
- The verdict, the stories that the inquiry can quote, your best time and your goal are as rules 15 to 18 say. When you're above suspicion, each of those stories was known by the time of its deed. That 11:30 can't be beaten is only tested.
- You can send just the errands that the rules allow, and they move nobody else (rules 19 and 20).
- Taking back undoes one move, teaches nothing, and is no way out of a challenge (rules 24 and 25). That a long walk or wait is made of single moves is only tested.
- The game knows which room you were in at each earlier time.
- Word is never later than the timetable forecasts, unless you then send a servant or take a move back. Each teller that it names has the story, talks, and is in the listener's room.
- The save that the page hands to the browser holds just the game that was played, and writing it as text and reading it back changes nothing. A move or a taking back that's refused leaves it as it was, and a move that's made drops any saved moves that couldn't be repeated. No save, even one that's edited by hand, can hold a cover story that wasn't earned.
- The page writes to storage only when you choose to move, take back, ring the bell, mute it or start over, and starts over only after you've agreed. This rests on Stet's experimental model of a page.

## What's only tested

- **The palace's tables** are pinned by tests. They give its doors, its routines, who only listens, what can be seen through a door, where each secret is hidden, and which notice explains it. Random games are also compared with a separate, plain model of gossip, challenges, errands and taking back.
- **An errand's way** (rule 21) is compared with that model, turn by turn, for every possible errand.
- **That the game can be won** is found by searching every hour above suspicion. With no errand, such a win needs a hidden way, and either will do. With errands, there's one at 11:30 and none sooner. One test plays an hour in which an errand stands in for a hidden way.
- **The forecasts** are tested to leave nobody out once you know every routine, and to name the right plans to ask and the right people for a servant to meet. The hints' answers are played through, and must say where to find what they need.
- **All that the page says, draws and does** (rules 22, 23 and 26 to 35) is only tested. That includes which move each button makes, and the wording of challenges, arrests, verdicts and the example above. Fifteen random games are played by the page's own controls, and read back after every step.
- **The controls** are tested too. "Take back" and "Wait" are pressed by finger and mouse in ten sizes of window, and Enter and Space after eight ways of beginning an hour. Each control of the main screen must be in view when Tab reaches it. An errand is sent by the keyboard alone, and on a phone with its way in view. test/legibility.py measures the timetable's contrast in two high-contrast themes, and that of the notice about a failed save.
- **What the browser keeps** (rules 36 to 39) is tested with reloads, several tabs, old and damaged saves, and full storage. Ten random games are played in three tabs while storage fills and is freed.

## Known limits

- Stet's pages are experimental. The game has been tried only in Chromium, with touch and high contrast emulated.
- While the browser can't save, a reload goes back to what was last saved, and other tabs stay there. So you can lose moves, lines of your notebook and your best time, and a move that you took back can return.
- A saved hour that's cut short loses what its later moves had taught you, even a best time.
- A save that can't be read loses your notebook and best time. Its text is kept in the browser, but the page can't bring it back.
- A save that's edited by hand can start an hour with any notebook, and so with any best time.
- Exploring, prying and asking plans cost no time if you take them back, since the notebook keeps what they taught.
- The letter keys, Z included, do nothing while the timetable's list of names has the focus.
- Holding X waits again and again, as far as noon.
- On a phone held sideways, "Send…" leaves the errand's form below the screen, and you have to scroll to it.
- On a phone, the notice about dropped moves may be scrolled out of view.
- No test reads most of the palace's descriptions and jokes, or hears how the bell sounds, though one counts its tolls. In the usual look, the contrast of the timetable's names was only judged from a picture.

## The code

**The code and its tests spoil the puzzle.**

    stet test           # runs the tests, some of them in Chromium
    stet test --scripts # runs test/legibility.py too, which needs Python 3.10 or later
    stet prove          # proves the claims
    stet release        # writes the site to site/dist

These are all in site/src.

- rules/ has the game, with no page in it. Start at `Game` and `Game.play` in game.stet, whose other parts are in rules/game/ and whose lemmas are in rules/proofs/. Most of the claims are there and in save.stet, and those about storage are in app.stet.
- session.stet has each choice that the player can make. saving.stet says how a tab saves, fails and catches up, and its tests are in saving/.
- words/ has the story's prose, the verdicts, and the reports and forecasts of your moves.
- views/ draws the page, and keeps its own labels, instructions and notices.
- Tests share their moves through rules/solutions.tests, and their clicks through steps.tests and screen.tests.

The page uses Stet's look, icons, dialogs, tabs, tooltips and shortcuts. It leaves out these parts:

- It has no extra/data_table, since the timetable is a chart with gossip drawn across its lanes, and has nothing to sort or filter.
- It has no extra/zoomable, since the whole plan fits on a phone, and a click on it is a move.
- Choosing an errand has no dialog, which would cover the way that's drawn on the plan. It has no combobox either, since there are nineteen rooms at most, and a plain list brings up no keyboard on a phone.
- It has no extra/undo, whose history is one tab's, and would put back the old notebook too. The save already has the hour's moves, for every tab and after a reload.
- It has no toasts, since what happens has to stay on the screen until your next move.

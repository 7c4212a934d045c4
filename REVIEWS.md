# Reviews

## 2027-01-09, of cd063de

Two bugs, both seen in Chromium. None in the rules of the game. Unless it says otherwise, a case starts at 11:00 for a player who knows every secret, room and plan, and has no best time.

### Bugs

**1. On a phone or a tablet, pressing "Take back" again can get you challenged, or end the hour.**

- Input, on a touch screen of 390 by 800: Kitchen, read the menu, chat about the mouse, Back Stairs, Long Gallery, Antechamber, wait, give the watchword, warn him of the poison, Throne Room (11:20). Tap the middle of "Take back", and a second later tap the same spot.
- Right answer: 11:16 in the Study. The ticket says "Press again to go further", and the button is there so that one wrong click doesn't spoil an hour.
- What it did: after the first tap, the button was about 230 pixels lower, and "Warn him of the chandelier" was under the finger. The second tap gave that warning, and the Duke challenged me for 11:18. A slip stands, so that can't be taken back. Without the walk to the Throne Room, the same two taps denounced the Count.
- At 1024 by 768, by finger or mouse: play the last hint for the best time as far as Pia's dusting (11:26), and press twice in the same way. The second press lands on "Wait for the bell", and the Duke dies. It should be 11:22.
- It isn't rare. From each time between 11:04 and 11:28 of that hour, at 390 by 800, the second press took a move back once in 13 tries. It made a new move three times, and missed nine. At 1280 by 800 the button stays put.

**2. After one failed save, a tab can stop saving although the browser can save again, and a win is lost.**

- Input: open two tabs, A and B. With storage full, walk to the Kitchen in A, and dismiss the notice that it couldn't be saved. Free the storage. Wait once in B, which is saved. In A, chat about the mouse, send Pia to the Laundry, and finish the 11:30 win. Reload A.
- Right answer: A's next choice brings it up to date, since README.md says "Every tab plays the same game". Or else its moves are saved, or it says that they aren't. README.md allows a loss only while the browser can't save.
- What it did: A never heard of B's move, and saved none of its next 14, with no new notice. It said "11:30 is a new best time". After the reload it was 11:02 in the Courtyard, with no best time. If the first notice isn't dismissed, it stays up, and the win is lost all the same. Without B's move, A starts saving again and keeps the win.

### For the owner to decide

README.md names each of these, and each could hurt a player.

- **While storage is full, a move that was taken back comes back** after a reload, and never goes from another tab. The ticket's "must hold" has no such exception. A reload then also gets you out of an interrogation that wasn't saved. The page does say that it couldn't save.
- **The notebook keeps what a taken-back move taught.** In a new game, Guardroom, force the locker, and take back twice: it's 11:00 in loop 1, and you have the watchword. So exploring, prying and asking plans cost no time, though the ticket says that a press undoes a move "whatever it was".
- **Z does nothing while the timetable's "If seen by…" list has the focus,** as it does once you've picked a name there.
- **A save that can't be read loses the notebook and the best time.** The text is kept in the browser, but the page can't bring it back. A saved hour that's cut short loses the secrets that its dropped moves found, and the notice gives only the time. I could get either only by editing the save.

### What else I tried

- A search of my own, written from README.md's rules, of every errand and none. It agrees that 11:30 is the earliest win above suspicion, and finds it only by sending Pia to the Laundry at 11:04.
- Double clicks on deeds, answers, the bell, retracing and a long walk. Escape three times in an interrogation and at the bell. Z held down, and after a reload, a dialog, the slider, a note and retracing.
- A win by a witness's note, the same win twice, an errand at 11:58, and starting over while another tab is walking.
- Pictures at three sizes. The names of past rooms are legible.
- Each thing that README.md calls proved, against its claims. One said too much: "Word is never later than the timetable forecasts". Read the menu at 11:02, and Brandt "will have heard by 11:14". Then send Pia to the Stables, and it's 11:26. The page is right to change its forecast, so it's README.md that needs the correction.

## 2027-01-09, a second review, of 6d70531

Two more bugs in the page, both seen in Chromium, in the released site. None in the rules of the game, and no lost save. The code is the same as in the review above, so its two bugs are still open. Cases start as they do there. Touch and high contrast were emulated.

### Bugs

**1. On a phone or a tablet, tapping "Wait" twice can end the hour, or walk you out of the room.** This is like bug 1 above, but with another button, so try both after a fix.

- Input, on a touch screen of 1024 by 768: chat about Tam's boots, Kitchen, read the menu, chat about the mouse, Wine Cellar, take the tunnel, read the slate, Hedge Maze, Orangery, Hall of Mirrors, Antechamber, give the watchword, chat about Pia's dusting (11:26). Scroll "Wait" to the middle of the screen. Tap its middle, and a second later tap the same spot.
- Right answer: 11:30 in the Study. Waiting several times is ordinary play, and the hint for this very hour has you wait for Lady Vesper.
- What it did: after the first tap, the buttons were 44 pixels higher, and the second tap pressed "Wait for the bell". The Duke died, which can't be taken back. With a mouse, the second click missed.
- At 390 by 800: Kitchen, read the menu, and tap "Wait" twice in the same way. It should be 11:08 in the Kitchen. The second tap walked me to the Wine Cellar.
- From 58 points in four hours, at 390 by 800, the second tap waited 17 times, made another move 6 times, and missed 35. It was much the same at 390 by 664 and 820 by 1100. At 1280 by 800 and 1366 by 650 the button stays put.

**2. In a light high-contrast theme, the timetable's names can't be read.**

- Input: open the game with `forced-colors: active` and `prefers-color-scheme: light`, as a white contrast theme in Windows sets them.
- Right answer: eight names that can be read. README.md says "The timetable names all eight courtiers".
- What it did: the panel turned white and the names stayed cream, so only a tiny face tells one lane from another. The times along the top are faint too, and the key loses its pink mark for "Away from the usual round". The rest of the main screen is legible.

### For the owner to decide

- **A room's tip covers the room below, and takes its click.** At 1366 by 650, rest the mouse on the Laundry, and move it down to the middle of the Wine Cellar. The tip there still says "Arrive at 11:06", though the Cellar is reached at 11:04, and the first click does nothing. At 1280 by 800 that happens on the Cellar's name. A tip in the timetable takes a click from a lane below in the same way.
- **One more key press after waking can end the new hour.** The focus goes back to "Wait for the bell", if that's how the last hour ended. So Enter twice on "Retrace to 11:04" rings noon again, and costs a loop. So does Space after waking by the mouse, when nothing shows where the focus is.
- **Holding X for about a second runs from 11:30 to noon,** which can't be taken back. You can retrace.
- **On a phone held sideways, "Send…" shows only the plan.** At 844 by 390 or 667 by 375, the question, the preview and the button that confirms it are all below the screen, and nothing in view says that you're choosing. They're there if you scroll.

### What else I tried

- A plain model of my own, with the palace's tables and README.md's rules, against the page's own controls for about 10,000 steps and 500 hours. Two of the three runs began with an empty notebook. They had 225 challenges, 97 errands, 637 moves taken back, 167 retracings, 116 reloads, and 101 wins with all three verdicts. The clock, the rooms, who can explain what, the plan's faces, the timetable, arrivals, verdicts and the best time always agreed. Every "will have heard by" was true, and whenever an answer could be borne out, a witness for it was offered.
- Storage that's blocked altogether, a frozen tab, leaving the page and coming back, and long walks in two tabs at once.
- The bell ringing over "How to play" and over "Burn your notebook?", keys pressed behind the help, and both sliders by the keyboard.
- Caps Lock, Ctrl and Alt, and French, German and Russian keys. The shortcuts go by the letter, so Russian keys do nothing.
- A reload at the bell, before the browser allows sound. The sound starts again at the next bell.
- Windows from 320 pixels wide, and down to 320 high. None scrolls sideways, and the bell's dialog scrolls when it doesn't fit.
- An hour with an errand and much gossip. A move at 11:54 took 40 ms, or 170 ms with the processor slowed six times.

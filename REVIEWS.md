# Reviews

## 2027-01-09: the whole game, after the fog was added

I tried the built page in Chromium, in real time, by mouse, touch and keys, in eleven sizes of
window. That took in the fog's clock with a hidden tab, the help and Back; 23 odd links; double
clicks and interrupted drags; a whole voyage shared between two tabs, and solved from the canvas's
label alone; full storage; and a twenty-first voyage. A throwaway page test compared the fog with a
separate model for all 48 sets of clues. I saw no wrong wind, score or clue, and no panic. I didn't
try another browser or a real screen reader.

### Bugs, worst first

All three are small, and in the page's controls.

1. **On a phone, the fog moves the Lay buttons, so a tap can lay the wrong clue.**
   - Input: open `?practice=12&fog=1` at 667 by 375, and scroll "Lay the foam" to the middle of the
     panel. Wait 16 seconds, and tap where the lower part of that button was, 14 pixels below its
     middle.
   - Right: the foam is laid. README.md says that a taken clue stays in the list, "so no button
     moves".
   - Seen: the foam's and the spray's buttons rose 16 pixels when the track went, and 16 more when
     the ripples did. They're 36 high. The tap laid the spray: "Spray makes the spray." They rise 16
     pixels at 375 by 667 and 360 by 640, and 31 at 700 by 500. Nothing moved at 390 by 844 or 1280
     by 720.

2. **Enter doesn't call the wind after "Show the sum", or after the help at the pond.**
   - Input: on `?practice=12`, drag an arrow, click "Show the sum", and press Enter. Or drag an
     arrow, and press ?, Escape and Enter. The first also happens on The Deeps of `?voyage=42`.
   - Right: the wind is called, as README.md and the help both say. No button has the focus, and the
     same keys after the help do call it on a voyage.
   - Seen: nothing happens until the arrow is turned or drawn again, though the page still says
     "Your arrow points north-east". In fog, that costs time.

3. **With the help open, the warning that a call wasn't saved is blank, and covers the help's
   buttons.**
   - Input: fill the site's storage, open `?voyage=42` at 1280 by 800, call the wind, press ?, and
     scroll to the end of the help.
   - Right: the warning can be read and dismissed, as it can with the help closed.
   - Seen: an empty cream bar, in which neither the words nor "Dismiss" can be seen. It lies over
     most of "Start a new voyage" and "Back to the bath", and a click on the middle of the first did
     nothing. Escape still works.

### For the owner to decide

- **The fog stops hurrying the player after 15 seconds.** The ticket has it take a clue every five
  seconds, but it spares those that the brief needs. So `?practice=12&fog=1` keeps the flag, foam
  and spray for good, and with only those three switched on, it takes nothing.
- **The help pauses the fog, but doesn't hide the bay.** At 1280 by 800, round 12's smoke is in
  plain view beside it, for as long as the player likes.
- **A rule of thumb nearly replaces the sums.** Turning the ripples three points toward the foam won
  18.2 ducks of 21 over voyages 5,000 to 5,999. Tracing the spray backward won two or three on 22% of
  those crossings.
- **A call isn't final once the browser forgets it.** After calls on twenty other voyages, a finished
  one opened at Breakfast Bay with no ducks and no notice. The best score was kept. With full
  storage, the page warns, and a reload lets the crossing be called again. At 390 by 844, that
  warning covers "Sail on" until it's dismissed.
- **Nothing checks that a clue's name leaves the picture with it.** It does today. But a copy that
  painted all six names in every crossing passed every claim and all 243 tests, and the place of the
  smoke's name would hint at the wind.
- **In the smallest window, the bay's names can cover each other.** At 320 by 240, "Foam" hides part
  of "Flag" in round 12's still picture. README.md rules that out only for explanations and chains.

## 2027-01-09: a second look, where the first didn't

I tried the built page in Chromium, with phones, zoom and high contrast emulated. A separate solver
played 100 whole voyages and 960 rounds from the canvas's label, with all 48 sets of clues and 480
chains. It agreed with every wind, prize, logbook, best score and chain, and with 300 refused links.
I also tried Tab and Shift+Tab in fourteen sizes of window, whether the page's messages are in view,
Back and Forward through the pond and another site, the help during a drag, turning a phone, three
locales, a blocked clipboard, and storage that's blocked, cleared or damaged. I saw no wrong wind,
score or clue, and no panic. I didn't try another browser, a real phone or a real screen reader, and
didn't repeat the bugs above.

### Bugs, worst first

All four are small, and none changes a score.

1. **On a phone, a switch that's refused seems to do nothing, since the reason is out of sight.**
   - Input: open `?practice=12&clues=flag,track` at 393 by 727, and tap the Flag switch.
   - Right: the switch stays on, and the player sees "That clue is needed". README.md says that the
     page says so, and that it's a line and not a toast so that it gets read.
   - Seen: the switch stays on, and the whole line is hidden behind the bar of buttons at the bottom
     until the player scrolls. It's the same at 375 by 667, 390 by 664 and 412 by 732. At 360 by 640
     it's partly hidden, and at 390 by 844 it shows.

2. **In a zoomed window, the control that has the focus is hidden behind the bay.**
   - Input: open `?practice=12` at 427 by 240, which is 1280 by 720 at 300% zoom. Tab to "Take back",
     and go back through the controls with Shift+Tab.
   - Right: each one comes into view as it gets the focus, as it does at 640 by 360 and 390 by 844.
     README.md says that the page fits windows from 320 by 240.
   - Seen: all 27, from "Lay the spray reversed" to "Back to the voyage", are wholly behind the bay
     while they have the focus. So the player can't see which clue a key would lay, or which switch
     would clear the tally. On `?voyage=42`, so are all six clues' buttons, and the smoke's on the way
     forward too. It's much the same at 320 by 256, 480 by 270 and 533 by 300.

3. **In a light high-contrast theme, the help's triangle has no wind.**
   - Input: turn on forced colors with a light scheme. Open `?practice=12`, and press ?. Or open
     `?voyage=42`, and pick out the flag.
   - Right: the help shows the track and the flag closed by the wind, as it does in a dark theme, and
     the picked clue's name can be read.
   - Seen: the wind's arrow and its name are white on white, so the one picture that teaches the sum
     has no answer. The picked clue's name in the list is black on navy.

4. **An arrow that was left on a crossing is lost if another voyage is opened meanwhile.**
   - Input: on `?voyage=42`, drag an arrow east, and press "Practice". Choose "Start a new voyage" in
     the help, go Back, and press "Back to the voyage".
   - Right: the arrow points east. README.md says that one "that was left on a crossing waits there
     until a reload", and it does after a plain visit to the pond.
   - Seen: the arrow is gone, with no reload. It also goes after just a new voyage and Back.

### For the owner to decide

- **On a phone, a round's verdict is out of sight.** At 375 by 667, 390 by 664 and 360 by 640, a call
  at the pond shows the switches and "Next round", and the ducks are below them. If a clue was laid,
  nothing in view says what was won, or why the tally didn't move. A voyage's verdict is in view.
- **In the smallest windows, the explanation's compass can't be read.** At 427 by 240 and 320 by 240,
  the points' letters run into each other. On voyage 42's last crossing, "Spray, reversed" also covers
  most of a call of north. README.md allows that. The verdict still gives both points in words.
- **A damaged save is dropped without a word.** With one bad call in one voyage, every voyage and a
  best score of 19 were gone. The old text is kept under `history.unread`, but the page doesn't say
  so. I had to damage it by hand.
- **Two tabs that save at the same moment lose a call, even on different voyages.** It happened 8
  times in 8. README.md names the gap, and it took a script to be that quick.
- **If the browser won't copy, each "Dare a friend" adds a message that stays.** At 390 by 664, two of
  them covered the story and the bottom of the bay in the next voyage, where they wait to be closed.

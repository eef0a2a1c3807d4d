# Reviews

## 2027-01-09: the whole game, after the fog was added

I tried the built page in Chromium, in real time, by mouse, touch and keys, in eleven sizes of
window. That took in the fog's clock with a hidden tab, the help and Back; 23 odd links; double
clicks and interrupted drags; a whole voyage shared between two tabs, and solved from the canvas's
label alone; full storage; and a twenty-first voyage. A throwaway page test compared the fog with a
separate model for all 48 sets of clues. I saw no wrong wind, score or clue, and no panic. I didn't
try another browser or a real screen reader.

### Bugs, worst first

All three are small, and in the page's controls.

1. **On a phone, the fog moves the Lay buttons, so a tap can lay the wrong clue.**
   - Input: open `?practice=12&fog=1` at 667 by 375, and scroll "Lay the foam" to the middle of the
     panel. Wait 16 seconds, and tap where the lower part of that button was, 14 pixels below its
     middle.
   - Right: the foam is laid. README.md says that a taken clue stays in the list, "so no button
     moves".
   - Seen: the foam's and the spray's buttons rose 16 pixels when the track went, and 16 more when
     the ripples did. They're 36 high. The tap laid the spray: "Spray makes the spray." They rise 16
     pixels at 375 by 667 and 360 by 640, and 31 at 700 by 500. Nothing moved at 390 by 844 or 1280
     by 720.

2. **Enter doesn't call the wind after "Show the sum", or after the help at the pond.**
   - Input: on `?practice=12`, drag an arrow, click "Show the sum", and press Enter. Or drag an
     arrow, and press ?, Escape and Enter. The first also happens on The Deeps of `?voyage=42`.
   - Right: the wind is called, as README.md and the help both say. No button has the focus, and the
     same keys after the help do call it on a voyage.
   - Seen: nothing happens until the arrow is turned or drawn again, though the page still says
     "Your arrow points north-east". In fog, that costs time.

3. **With the help open, the warning that a call wasn't saved is blank, and covers the help's
   buttons.**
   - Input: fill the site's storage, open `?voyage=42` at 1280 by 800, call the wind, press ?, and
     scroll to the end of the help.
   - Right: the warning can be read and dismissed, as it can with the help closed.
   - Seen: an empty cream bar, in which neither the words nor "Dismiss" can be seen. It lies over
     most of "Start a new voyage" and "Back to the bath", and a click on the middle of the first did
     nothing. Escape still works.

### For the owner to decide

- **The fog stops hurrying the player after 15 seconds.** The ticket has it take a clue every five
  seconds, but it spares those that the brief needs. So `?practice=12&fog=1` keeps the flag, foam
  and spray for good, and with only those three switched on, it takes nothing.
- **The help pauses the fog, but doesn't hide the bay.** At 1280 by 800, round 12's smoke is in
  plain view beside it, for as long as the player likes.
- **A rule of thumb nearly replaces the sums.** Turning the ripples three points toward the foam won
  18.2 ducks of 21 over voyages 5,000 to 5,999. Tracing the spray backward won two or three on 22% of
  those crossings.
- **A call isn't final once the browser forgets it.** After calls on twenty other voyages, a finished
  one opened at Breakfast Bay with no ducks and no notice. The best score was kept. With full
  storage, the page warns, and a reload lets the crossing be called again. At 390 by 844, that
  warning covers "Sail on" until it's dismissed.
- **Nothing checks that a clue's name leaves the picture with it.** It does today. But a copy that
  painted all six names in every crossing passed every claim and all 243 tests, and the place of the
  smoke's name would hint at the wind.
- **In the smallest window, the bay's names can cover each other.** At 320 by 240, "Foam" hides part
  of "Flag" in round 12's still picture. README.md rules that out only for explanations and chains.

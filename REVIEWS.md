# Reviews

## 2027-01-09, of 83091a6

I found two bugs. Each spoils one lap of a loop, and neither touches what's saved. Both were seen in
the built page in Chromium, in free play with nothing saved. Places are in cells.

### Bugs

**1. Later cuts off a ghost that's in the water.**
- Input: record a drag from (71, 55) to (71, 35) in 0.8 s, and Stop. Select the stroke, press Play,
  and press Later 0.3 s into the lap.
- Right: the ghost goes on to (71, 35). README.md says that a stroke that's moved Earlier or Later
  lets its ghost finish. Without the press, that swell plays Am at 2.47 s.
- Seen: at 0.5 s, the stroke's new moment, the ghost jumps from (71, 43) back to (71, 55) and starts
  again. The first swell is never finished, and the strip names no chord until Am at 4.38 s.

**2. Undoing a removal can play a stroke at another stroke's moment.**
- Input: click the water at (71, 36), press R, press Space, press Space again 2 s later, and Stop once
  the paddle is at rest. That's the same swell at 0 s and at 2 s. Select stroke 1, remove it, press
  Play, and press Undo 2.1 s into the lap.
- Right: one ghost is in the water, and the rest of the lap sounds as it would have without the Undo.
  Stroke 1's moment has gone by, and README.md says that a stroke keeps its moment on every lap.
- Seen: a second ghost appears in mid-stroke, on top of the first, and both push. D3 and D5 sound,
  which they don't without the Undo, and the strip names a second Am, at 5.9 s.

### For the owner to decide

- **Undo keeps 100 steps, and a held arrow key uses one at each repeat.** Clear a loop, select a reef,
  and hold an arrow for 100 repeats, which is 3 or 4 seconds. The loop can't be brought back. Neither
  README.md nor "How to play" gives the limit, and the latter says that Undo takes back any edit.
- **Lower and Higher are refused at the floats,** though the ticket says that they work for any stroke
  in every place. README.md says so, and so does the caption. A stroke like the hint's in study 4, 5
  or 6 has just two places that it can be in.
- **[ and ] do nothing if they're typed with Option,** as they are on a German Mac. I tried that with
  emulated key events, and not on a Mac. The buttons still work.

### What else I tried, and found sound

- Fifty random sessions of 110 drags, keys and edits, in all seven places. Undoing everything, redoing
  it and reloading each gave back the right pieces and loop.
- Coming Back to the page after another tab's edits, full storage (the page says so), and a stored
  loop that was cut short.
- A wall right across the harbor, under a loop of eight strokes. All eight pipes were unreachable and
  stayed dark, and all eight lit up when one reef was left out.
- A sandbank shaken for 20 s among 16 pieces, under eight strokes. The pipes were dark 16 s after Stop.
- A finger's drag with two moves in each tick and a pause, which replayed tick for tick after a reload.
- Ten seconds of the sea and then a push of one cell, which earned nothing.
- 766 traces, in the seven places and 42 random harbors, each set beside a search by the rules alone.
  None called its strokes too faint where the search sounded the pipe. One first stroke did under 60%
  as well as the search's best, at 203% against 371%.

I judged the pipes by their lights and the strip, and didn't listen to the sound.

## 2027-01-09, of edfc775

A second review of the same code, which looked where the one above didn't. I found two small bugs, and
a study that can be solved without doing what it asks. All were seen in the built page in Chromium, at
1280 by 800. Places are in cells. The two bugs above haven't been fixed, and I didn't try them again.

### Bugs

**1. Where two pieces meet, a drag on one can move nothing and select the other.**
- Input: in free play, have just two reefs, both level, the older at (80, 50) and the newer at
  (80, 54). With the mouse, press the older one's stone at (80, 51.5), and drag to (100, 36.5).
- Right: the older reef goes to (100, 35), as it does from (80, 50). "How to play" says to drag a reef
  to move it. Even if the press were taken for the newer reef, that one should move.
- Seen: neither moves, however far the drag goes. The newer reef is selected, so Delete then removes
  it. It happens in a band 2 or 3 pixels wide, under the newer reef's pale edge. At 390 by 800, a
  finger's tap there selects the older reef as it lands, and the newer as it lifts.
- A knob that lies over another piece does the same. With reefs at (80, 60) and (80, 49), select the
  first, and drag from the rim of its knob, at (82.4, 49). Nothing turns, and the second is selected.

**2. Undoing a piece's step can bring back the part of a stroke that Stop cut off.**
- Input: in free play with nothing saved, click the water at (71, 36), press R, and press Space. Press
  "Add a reef" 0.2 s later, and P 0.2 s after that. The stroke is saved as far as it got, which is 22
  ticks. Press Undo once.
- Right: the reef goes, and the stroke stays as it is. README.md says that Stop keeps a half recorded
  stroke as far as it got, and that each stroke and each piece's change is a step of its own.
- Seen: the reef goes, and the saved stroke grows to the whole push, of 61 ticks, which was never made.
  It's rare, since both presses have to come within the push's three quarters of a second.

### For the owner to decide

- **Study 3 is solved by one plain swell, with the boulder left where it is.** Its text says "The pipe
  between these two always joins in. Stop its mouth." Open it, and drag from (71, 55) to (71, 35) in
  0.8 s, or click (71, 32) and press Space. A minor sounds, C4 stops 8 ticks before A3 and E4 do, and
  the page says "You sounded A3 E4" and saves the study as solved. That keeps README.md's rule of 8
  ticks, but skips the puzzle. Of 42 gentle drags straight at C4, 9 did it, all of them ending at
  row 35 or nearer the wall. Studies 4, 5 and 6 held against 312, 234 and 390 single swells.
- **Ctrl+Z can move the focus from the strip to the harbor.** Tabbing to the strokes passes the
  pieces, and leaves the last one selected. Select a stroke, press ], and undo that, and the focus is
  back on the harbor.
- **Undo turns Record off if it fills an empty loop.** Clear a loop, press Record, and Undo. The
  strokes come back with Record off, which README.md doesn't list among the things that end recording.

### What else I tried, and found sound

- The sound itself, measured on its way to the speakers in real time. It began and ended with the
  pipes' lights, also after 200 presses of M. It stopped on calming the water, leaving the place and
  hiding the tab in mid-chord, and came back with the tab.
- Sixty random harbors, set beside a flood fill of my own. All 480 pipes were reported rightly, 33 of
  them as unreachable. In those harbors, 58 presses of a trace's button sounded the pipe just when its
  figure was over 100%, though only one figure wasn't.
- Two tabs taking turns at 5,175 random moves, with keys, Undo and changes of place in mid-drag. There
  was no error, and tabs in the same place showed the same pieces and strokes after each turn.
- One frame that stalls for 50 to 400 ms in a gentle drag, which still earned its chord.
- Five hours of the water's time after one push, on a fast clock. The frames got no slower.
- Storage that's blocked, a stored book that was cut short, and keys with Caps Lock on or behind "How
  to play".
- Eight windows from 320 by 568 to 1280 by 800, with eight strokes and a trace. Every button could be
  reached, though at 320 the places' tabs have to be scrolled sideways.

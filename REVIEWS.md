# Reviews

## 2027-01-09, of 83091a6

I found two bugs. Each spoils one lap of a loop, and neither touches what's saved. Both were seen in
the built page in Chromium, in free play with nothing saved. Places are in cells.

### Bugs

**1. Later cuts off a ghost that's in the water.**
- Input: record a drag from (71, 55) to (71, 35) in 0.8 s, and Stop. Select the stroke, press Play,
  and press Later 0.3 s into the lap.
- Right: the ghost goes on to (71, 35). README.md says that a stroke that's moved Earlier or Later
  lets its ghost finish. Without the press, that swell plays Am at 2.47 s.
- Seen: at 0.5 s, the stroke's new moment, the ghost jumps from (71, 43) back to (71, 55) and starts
  again. The first swell is never finished, and the strip names no chord until Am at 4.38 s.

**2. Undoing a removal can play a stroke at another stroke's moment.**
- Input: click the water at (71, 36), press R, press Space, press Space again 2 s later, and Stop once
  the paddle is at rest. That's the same swell at 0 s and at 2 s. Select stroke 1, remove it, press
  Play, and press Undo 2.1 s into the lap.
- Right: one ghost is in the water, and the rest of the lap sounds as it would have without the Undo.
  Stroke 1's moment has gone by, and README.md says that a stroke keeps its moment on every lap.
- Seen: a second ghost appears in mid-stroke, on top of the first, and both push. D3 and D5 sound,
  which they don't without the Undo, and the strip names a second Am, at 5.9 s.

### For the owner to decide

- **Undo keeps 100 steps, and a held arrow key uses one at each repeat.** Clear a loop, select a reef,
  and hold an arrow for 100 repeats, which is 3 or 4 seconds. The loop can't be brought back. Neither
  README.md nor "How to play" gives the limit, and the latter says that Undo takes back any edit.
- **Lower and Higher are refused at the floats,** though the ticket says that they work for any stroke
  in every place. README.md says so, and so does the caption. A stroke like the hint's in study 4, 5
  or 6 has just two places that it can be in.
- **[ and ] do nothing if they're typed with Option,** as they are on a German Mac. I tried that with
  emulated key events, and not on a Mac. The buttons still work.

### What else I tried, and found sound

- Fifty random sessions of 110 drags, keys and edits, in all seven places. Undoing everything, redoing
  it and reloading each gave back the right pieces and loop.
- Coming Back to the page after another tab's edits, full storage (the page says so), and a stored
  loop that was cut short.
- A wall right across the harbor, under a loop of eight strokes. All eight pipes were unreachable and
  stayed dark, and all eight lit up when one reef was left out.
- A sandbank shaken for 20 s among 16 pieces, under eight strokes. The pipes were dark 16 s after Stop.
- A finger's drag with two moves in each tick and a pause, which replayed tick for tick after a reload.
- Ten seconds of the sea and then a push of one cell, which earned nothing.
- 766 traces, in the seven places and 42 random harbors, each set beside a search by the rules alone.
  None called its strokes too faint where the search sounded the pipe. One first stroke did under 60%
  as well as the search's best, at 203% against 371%.

I judged the pipes by their lights and the strip, and didn't listen to the sound.

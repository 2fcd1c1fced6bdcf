# Where the Dog Went

A puzzle in a web page. The dog is asleep and looks innocent, but the house and yard are covered in
tracks and the cake is on the floor. Trace the whole afternoon in one stroke, and the page replays it
and tells you whether the cake fell before or after the bath.

Drag from the doormat along the prints to the basket, and drag back to undo. You can also tap a track
or a spot, or choose each turning in the notebook, where 1 to 9 choose, Backspace undoes and H gives
a hint. There are four levels of numbered cases. The address names the open case, so you can send it
to a friend, and the browser keeps your tracings.

    stet run --watch       # serves it at http://127.0.0.1:8080
    stet test --scripts    # needs Node 22.15 or later, and Chromium
    stet prove

The tests in tracks.tests start a small Node program to open their screenshots. Without `--scripts`
they aren't checked, and `stet test` ends as inconclusive.

It's written in Stet, whose pages are experimental. It has been tried only in Chromium.

## The rules

- A solution runs from the doormat to the basket, and uses every stretch of track exactly once.
- Where two tracks cross, the one on top came later.
- Mud, flour and paint mark the next three stretches: fresh, fading, and then faint. A new spill
  covers the old one, and the bath washes the paws clean.
- Toes point the way that the dog went. At the last level some stretches are scuffed, and don't say.
- All of a case's clues come from one generated walk, and any route that fits them is accepted.
- A route is judged when it reaches the basket. A rejected one is shown the clue that contradicts its
  earliest step, or else a stretch that it missed.
- A case is worth three bones. One or two hints or rejections leave two, and more leave one. Only the
  first solving counts.

The brief leaves the toes, the scuffs, the length of a stain, the hints and the bones open, so those
are this page's choices. So is throwing away any walk whose clues would allow both verdicts.

## What's proved

For every case and every tracing, as long as the call returns:

- A tracing is always one unbroken line from the doormat, which uses no stretch twice.
- A tracing is accepted if it's a solution by the first four rules, and only then, whether or not
  it's the real walk.
- The clue that a rejection names really does contradict that step, and no earlier step contradicts
  any clue. A step that's on the way to a solution is never blamed.
- The real walk is always a solution, so no case is impossible.
- Every solution visits the cake once and the bath once, in the same order as the real walk, and
  that order is the verdict.
- A hint's next step leads to a solution. When a hint says to go back, it names the first step after
  which no solution was possible.

The claims and the code share a few one-line helpers, such as which spots are spills and where a
route ends. Those are only tested.

## What's only tested

- That the generator finds a case, that it suits its level, and that a number always gives the same
  one. If a thousand tries give no perfect fit, it takes the nearest.
- That the picture agrees with the clues: tracks touch only at spots and at recorded crossings, and
  are drawn in the right order with the right stains and toes.
- The words and the highlight that explain a rejection, the replay, the diary, the bones and saving.
- Dragging, tapping, the keys, and the layout on small screens.

The tests also compare the judge with a plain model, on thousands of routes through real cases.

The tracks are painted in the order that they were walked, so the browser's inspector can spoil a case.

## The code

It's all in site/src.

| Part | Files |
|-|-|
| The rules, and their proofs | spots, paws, clues, solver, mystery, attempt |
| Making a case | geometry, curve, floor_plan, lanes, wander, levels, cases |
| Words, gestures and timing, as plain functions | words, rebuttal, story, stroke, timeline, casebook |
| The page's state | game, pen, keys, replay, screen |
| The board | board, tracks, places, props, scenery, dog, runner, spotlight |
| Around the board | app, picker, notebook, hint, ending, legend |

Links and saved tracings name a case by its level and number. So any change to the floor plan or the
generator changes which cases they mean, and a test says so.

The page uses Stet's look, icons, tooltips and shortcuts. It leaves out extra/zoomable, since that
pans when it's dragged and here a drag is the stroke, so a pinch is left to the browser. It leaves out
extra/undo, since a tracing is its own history.

# Where the Dog Went

A puzzle in a web page. The dog is asleep and looks innocent, but the house and yard are covered in
tracks and the cake is on the floor. Trace the whole afternoon in one stroke, and the page replays it
and tells you whether the cake fell before or after the bath.

Drag from the doormat along the prints to the basket, and drag back to undo. You can also tap a track
or a spot, or choose each turning in the notebook, where 1 to 9 choose, Backspace undoes, P puts
back dropped steps, H gives a hint and A switches the Pencil. There are five levels of numbered cases.
The address names the open case, so you can send it to a friend, and a link that names only a level
opens its first unsolved case. The browser keeps your tracings and arrows, and two tabs on one case
share them.

    stet run --watch       # serves it at http://127.0.0.1:8080
    stet test --scripts    # needs Node 22.15 or later, and Chromium
    stet prove

The tests in tracks.tests start a small Node program to open their screenshots. Without `--scripts`
they aren't checked, and `stet test` ends as inconclusive.

It's written in Stet, whose pages are experimental. It has been tried only in Chromium. The browser's
inspector can spoil a case, since the tracks are painted in the order that they were walked.

## The rules

- A solution runs from the doormat to the basket, and uses every stretch of track exactly once.
- Where two tracks cross, the one on top came later.
- Mud, flour and paint mark the next three stretches: fresh, fading, and then faint. A new spill
  covers the old one, and the bath washes the paws clean.
- Toes point the way that the dog went. In a Menace or an Outlaw some stretches are scuffed, and
  don't say.
- All of a case's clues come from one generated walk, and any route that fits them is accepted.
- A route is judged when it reaches the basket. A rejected one is shown the clue that contradicts its
  earliest step, or else a stretch that it missed. The yarn then stops short of the step at fault,
  and the notebook counts what the yarn shows.
- "Try again" goes back to the first wrong turning: it keeps the longest beginning of the route that
  any solution shares. If that turning comes before the step that's blamed, or before the last step
  of a route that only missed a stretch, the rejection names it too.
- A rejection's words and "Try again" come into view by themselves, with the marked place or its
  close-up, and "Try again" brings the board back. Nothing moves under a finger that's still down.
- A case is worth three bones. One or two hints or rejections leave two, and more leave one. Only the
  first solving counts. The page says what costs bones before the first move.
- Within a case, a hint counts once for each tracing at which it's asked, and a rejection once for
  each route. The same spots in the same order are the same tracing, in any tab and on any visit.
- When Start over, Try again, "Go back there", the list of spots or picking up the yarn after a
  rejection drops steps, "Put it back" restores the tracing as it was, and never changes the bones.
  The offer is for the latest drop, and ends when the tracing changes in any tab, another case is
  opened, or the page is reloaded. Undo and dragging back make no offer.
- "Start here" covers no track.

The brief leaves the toes, the scuffs, the length of a stain, the hints and the bones open, so those
are this page's choices. So is throwing away any walk whose clues would allow both verdicts.

### Taps and drags

- A tap on the board traces one stretch at most. Taps that follow each other within half a second and
  20 pixels trace what the first does. A drag straight after a tap counts, and so does every tap of
  the pencil.
- Where turnings cross, a tap means the one on top, and a drag stays with the one that it has
  followed, on top or beneath. A track that isn't a turning from here is never in the way.
- A tap on "This way" takes the hinted turning, and a tap on any other flag takes no step. Nor does a
  tap beside a flag take a turning that's further off than the flag. A drag and the pencil go by the
  tracks, and take no notice of flags.

### Screens

- On a touch screen of at least 320 by 550, held either way, a case opens with its whole board in
  view, as large as fits. The board is turned on an upright screen up to 700 wide, unless that's
  nearly square.
- The notebook is under the board on an upright screen and on one less than 640 wide, and otherwise
  beside it. A window just 640 wide and at least 469 tall has it below too, for the larger board.
- Where the notebook is under the board, a finger's drag on the board scrolls the page unless it
  begins on something that it could trace. While the Pencil is on, every such drag does.
- While a tracing is unfinished, pressing Undo leaves it where it is. So Undo, Start over and Hint
  are above the turnings, with "Put it back" just under them. In a closed case they come last.

### A hint's reasons

- While a hint shows the way on, the notebook crosses out each wrong turning, which is one after which
  no route can be finished. So where a case has several solutions, a turning that begins another of
  them isn't crossed out, though the hint names only one.
- Each says why, with the first of these that applies: the toes point the other way; the prints aren't
  what the paws would leave; it lies on an untraced track, the one that a rejection would name; it
  leads to the basket too soon; or there's no clue yet, but it's a dead end.
- A crossed-out turning keeps its place, its key and its words about prints and arrows, and can still
  be taken. It stays easy to read, on a phone too, and a screen reader gets its reason.
- A hint that sends the player back crosses out nothing. It gives the reason against the step that
  lost the scent, from the same list, as things stood at that step.
- The reasons come and go with their hint, cost nothing more, and aren't shown on the board. Without a
  hint, no turning is crossed out or given a reason.
- A crossed-out turning that slides under a resting pointer isn't picked out on the board until the
  pointer moves.

### The Outlaw

Every Outlaw meets these four rules. The generator never settles for less.

- It has at least 22 stretches, all scuffed but the first and the last.
- It has exactly one solution.
- If the stains are ignored, some route fits every other rule and gives the opposite verdict. The
  same is true if the overlaps are ignored instead.
- At three or more of the solution's steps, a wrong way that doesn't enter the basket contradicts no
  clue yet.

Each of the first 200 opens within three seconds on a desktop. The slowest is Outlaw 156, at 2.2
seconds, and the median is 0.9. That's from following a link to the first frame of the board, for the
built site in headless Chromium on four cores. The search has no limit, so a later number can take longer.

### The pencil

- A Menace or an Outlaw has a Pencil switch while its tracing is unfinished. It goes off at the
  basket, in another case and on a reload.
- While it's on, nothing done on the board changes the tracing. The notebook and the keys still do.
- A tap on a scuffed track, traced or not, draws an arrow toward whichever of its spots comes first in
  the alphabet. A second tap reverses it, and a third erases it. At a crossing, a tap means the track
  on top. Tracks with toes, spots, drags and pinches draw nothing.
- While it's on, the notebook lists the scuffed tracks alphabetically, each with a button that does
  the same and states its arrow. On or off, a turning says whether its arrow points there or back.
- Arrows are guesses. They're free, never checked and never block a step, and nothing about them tells
  which way the dog went. Drawing one ends neither a hint nor the offer of "Put it back".
- They're saved with their case, and two tabs share them. No change to the tracing erases them.
  They're hidden while the case is closed or replaying.
- An arrow is plain to see, isn't like a print, and hides neither a crossing nor its track's stain.
  On a crowded track it's smaller, and may reach onto the rim of a spot.

## Rough edges

The owner has decided that these may stay.

- On an upright phone, a hint's reasons are below the screen until you scroll, and on a short one so
  is the verdict.
- A tap on the name of the spot that you're at can take a turning that runs beneath the name.
- A slow second tap on "Next case" can land on Hint in the new case, and cost a bone.
- Undo after a rejection takes back only the basket, so the yarn can get longer.
- A damaged casebook opens empty, with no notice.
- If two tabs save within a few milliseconds, one can lose a step or an arrow, even in another case,
  since a browser's storage has no lock.

## What's proved

The proofs are about the rules, for every case and every tracing. They take a case as a list of its
tracks and of which lies on which. Three things around the rules are only tested: that the picture
matches that list, that a tap or a drag takes the track that was meant, and that the page uses each
rule at the right time, on the right case, and shows and saves its answer.

**Cases**

- No case is impossible. The dog's real walk is always a solution, any solution can be entered by
  naming its spots, and none reaches the basket before its last step.
- Every solution visits the cake once and the bath once, in the same order as the real walk, and
  that order is the verdict.
- A generated walk is fit to be a case exactly when it comes once each to the cake, the bath and the
  basket, ends at the basket, joins no two spots twice, and leaves clues that allow just one verdict.
- Each listed track has a line to draw, and each listed overlap has a point for a rejection to show.
  That they're in the right places is only tested.
- Every Outlaw meets the level's four rules, since a walk that fails a proved check of them is thrown
  away. So it has exactly one solution, and its verdict needs both the stains and the overlaps. That
  some walk passes is only tested.

**Tracing and judging**

- A tracing is always one unbroken line from the doormat, which uses no stretch twice. Until it
  reaches the basket, there's always a track to go on by.
- A tracing is accepted if it's a solution by the first four of the rules above, and only then,
  whether or not it's the real walk.
- In a solution, every stain was picked up at its own spill at most two steps earlier, and every spill
  marks three stretches unless a bath or another spill comes first.
- The clue that a rejection names really does contradict that step, and no earlier step contradicts
  any clue. A step that's on the way to a solution is never blamed.
- What "Try again" keeps can always be finished, and no longer beginning of the route can. So it takes
  back the step at fault, and none that was on the way to a solution.
- "Put it back" gives exactly the tracing from before steps were last dropped. A step or an Undo
  forgets that tracing, and it can't turn up in another case.

**Hints**

- Every unfinished tracing has a hint. A hint's next step leads to a solution. When a hint says to go
  back, it names the first step after which no solution was possible.
- A hint that shows the way on crosses out every turning after which no route can be finished, and no
  other. So it never crosses out the next step of any solution.
- A hint's reason against a turning, or against the step that lost the scent, is the first of the five
  that applies at that step. A track that has to come first really is untraced and lies beneath it,
  and a crossed-out basket says that it isn't nap time only if another track is untraced.

**Bones**

- A hint or a rejection counts once for each tracing, so a repeat is free, even after other moves or
  a solving. The count stops at 255.
- The first solving earns three bones if that count is 0, two if it's 1 or 2, and otherwise one. A
  later solving changes nothing.

**The pencil**

- Its list has each scuffed track once, in alphabetical order, and names a track the same whichever
  way it was walked.
- Marking a track draws its arrow toward the spot that's first in the alphabet, then reverses it, then
  erases it, and leaves every other track's arrow alone.
- An arrow never changes the tracing, the count of hints and rejections, or the bones, and none of
  those changes an arrow. Judging and hints don't see the arrows.

Judging a tracing and finding a hint always end, and never crash. For the rest, such as making a case,
what's proved is that any answer that comes is right, and not that one comes.

## What's only tested

- That the generator finds a case, and that it suits its level. If a thousand tries give no perfect
  fit, it takes the nearest, and the page stands still for a few seconds meanwhile. For an Outlaw it
  goes on trying. Outlaw 1 to 200 and 999999 are found, and held against a plain model of the rules.
- That a number always gives the same case. Eight cases of each level are pinned, with their dogs,
  clues and curves, and so are two that take nearly all of the tries, or all. So is a saved casebook.
- That tracks touch only at spots and at recorded crossings, that later tracks leave each one a print
  in the clear, and that neither a scuff's shape nor its place tells its direction.
- That the markup has every layer, stain and print as the dog left it, in three cases of each level,
  a rejection's close-up and a replay.
- That the picture shows those clues. For seven cases, which have every kind of print between them,
  the tests read Chromium's pixels: each uncovered print's stain, strength and toes, and which track
  is on top at each crossing. They do the same for one case each beside the yarn and on a phone, and
  read a rejection's crossing, the legend and the notebook's swatches. A redrawn paw or a new color
  may need new measurements in reading.tests.
- The notebook's words for each turning, the words and the highlight that explain a rejection, when
  it names the wrong turning, the replay, the diary, and saving, from one tab or two.
- The words of a hint's reasons, and that of several tracks beneath a turning they name the one that a
  rejection does. That the notebook shows them on the right turnings and only while their hint lasts,
  and that they fit a phone. For a screen reader, the tests read each turning's description in the markup.
- That the page charges for each hint and rejection that it shows, at the right tracing. A casebook
  from before repeats were free knows only of the rejection that each case was left at, so its other
  hints and rejections can count once more.
- Which controls offer "Put it back", that it's saved and leaves the bones alone, and that another
  tab's move ends the offer.
- When the pencil is on, which track a tap means, that the board then takes no step, and that arrows
  are saved, shared between tabs, shown and put into words.
- That an arrow touches no other track and leaves a print clear, in 66 Menaces and 66 Outlaws, and
  that its place doesn't tell the track's direction. For two Outlaws, one of them on a phone, the
  tests read every arrow from the pixels, with the crossings and the untraced tracks' stains.
- That "Start here" is clear of every line that a track could take, and where a link leads.
- That the ending speaks of another route only when there is one. The proof that every solution is
  found doesn't say that each is counted once.
- That a rejection comes into view on five sizes of screen, and that the board stays put while a finger
  or the mouse is down.
- Which turning a tap or a drag means, all along every turning on the real walks of 36 cases. That a
  repeated tap takes one step, and what a tap on each flag does, with a mouse and with a finger.
- That the whole board is in view and as large as fits on 171 touch screens, that swipes reach the
  notebook on eight, and that Undo stays put on thirteen. Touch is only Chromium's emulation of it.
- Pinching, the keys, the keyboard's way to each tooltip, and the rest of the layout on small screens,
  including the line about what costs bones.

The tests also compare the judge with a plain model, on thousands of routes through real cases, and
the hints with another, at every turning of twenty cases.

## The code

It's all in site/src.

| Part | Files |
|-|-|
| The rules, and their proofs | spots, paws, clues, solver, mystery, parity, reasons, attempt, outlaw, arrows |
| Making a case | geometry, curve, floor_plan, lanes, wander, levels, cases |
| Words, gestures and timing, as plain functions | words, rebuttal, story, stroke, flags, marks, timeline, casebook |
| The page's state | game, pen, keys, replay, screen, scrolling |
| The board | board, tracks, gait, places, props, scenery, dog, runner, spotlight |
| Around the board | app, picker, notebook, pencil, hint, ending, legend |
| The tests' helpers | samples, playing, drawing, photo, reading, host/screenshots.mjs |

Links and saved tracings name a case by its level and number. So any change to the floor plan or the
generator changes which cases they mean, and the pinned cases say so.

The page uses Stet's look, icons, tooltips and shortcuts. It leaves out extra/zoomable, since that
pans when it's dragged and here a drag is the stroke, so a pinch is left to the browser. It leaves out
extra/undo, since a tracing is its own history and only one drop is kept. "Put it back" isn't a
toast, since the offer has to stay until the tracing changes, and a toast would lie over the board or
the notebook's buttons all that time. The pencil's list isn't an extra/data_table, since it's one
column of buttons in a fixed order.

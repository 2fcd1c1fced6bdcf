# Where the Dog Went

This is a puzzle in a web page. The dog is asleep and looks innocent, but the house and yard are
covered in paw prints, and the cake is on the floor. You trace the dog's whole afternoon in one
stroke, and the prints tell you which way to turn. The page then replays the afternoon, and reveals
whether the cake fell before or after the bath. There are five levels of numbered cases, from Puppy
to Outlaw.

## Starting it

You need Stet, and Node 22.15 or later. Run this in the project's folder:

    stet run --watch

Stet's pages are experimental, and this one has been tried only in Chromium.

## Solving a case

Drag from the doormat along the prints to the basket, using every stretch of track once, and drag
back to undo. You can also tap a track or a spot, or choose each turning in the notebook. The keys 1
to 9 choose a turning, Backspace undoes, H gives a hint, P puts back dropped steps, and A switches
the Pencil in the two hardest levels.

Open <http://127.0.0.1:8080/?level=puppy&case=1> and try the first case.

1. Only one track leaves the doormat, so go to the **teddy**.
2. Here a stain decides. The tracks to the bath and the tulips are muddy, but the dog hasn't been in
   the mud yet. Follow the clean prints to the **paint**, and then the blue ones to the **mud**.
3. Here an overlap decides. The toes on the flour's track point back at you, which leaves the cat and
   the tulips, both in fresh mud. The cat's track lies on top of the one between the teddy and the
   tulips, which you haven't traced, so it came later. Go to the **tulips**.
4. From there on you have no choice. Go to the **teddy**, the **bath**, the **cake**, the **flour**,
   the **mud**, the **cat** and the **basket**.

The page replays the route, says "The cake fell after the bath", and gives you three bones. If you go
from the mud to the cat and the basket in step 3, it says "That track came later", shows you the
crossing, and lets you try again from the mud.

## What's proved

`stet prove` proves these things for every case and every tracing. The proofs take a case as a list
of its tracks and of which lies on which, so they say nothing about the picture, the pointer or the
page's use of each rule.

- **No case is impossible.** The dog's real walk is always a solution, any solution can be entered by
  naming its spots, and none reaches the basket before its last step. Each listed track has a line to
  draw, and each listed overlap has a point for a rejection to show.
- **The verdict is never in doubt.** Every solution visits the cake once and the bath once, in the same
  order as the real walk. A walk is fit to be a case exactly when it comes once each to the cake, the
  bath and the basket, ends at the basket, joins no two spots twice, and allows just one verdict.
- **Every Outlaw meets its four rules,** since a walk that fails a proved check of them is thrown away.
- **A tracing is always one unbroken line** from the doormat, which uses no stretch twice. Until it
  reaches the basket, there's always a track to go on by.
- **A tracing is accepted exactly when it's a solution,** by the first four rules below. In a solution,
  every stain was picked up at its own spill at most two steps earlier, and every spill marks three
  stretches unless a bath or another spill comes first.
- **A rejection is fair.** Its clue really does contradict that step, no earlier step contradicts any
  clue, and a step on the way to a solution is never blamed. What "Try again" keeps can always be
  finished, and no longer beginning of the route can.
- **"Put it back" gives exactly the tracing from before the last drop.** A step or an Undo forgets that
  tracing, and it can't turn up in another case.
- **Every unfinished tracing has a true hint.** Either its next step leads to a solution and it crosses
  out just the wrong turnings, or it names the first step after which no solution was possible. Each
  reason is the first of the five that applies. A track that has to come first really is untraced and
  lies beneath, and a crossed-out basket is called too early only if another track is untraced.
- **The bones add up.** A hint or a rejection counts once for each tracing, up to a count of 255. The
  first solving earns what the rules give for that count, and a later one changes nothing.
- **The pencil's list gives nothing away.** It has each scuffed track once, in alphabetical order, and
  names it the same whichever way it was walked. Marking a track draws, reverses and then erases its
  arrow, and leaves the other arrows alone. Arrows never change the tracing, the count or the bones,
  none of those changes an arrow, and judging and hints don't see them.

Judging a tracing and finding a hint always end, and never crash. For the rest, such as making a case,
it's proved that any answer that comes is right, and not that one comes.

## What's only tested

`stet test --scripts` runs the tests, which need Chromium. Those in tracks.tests start a small Node
program to open their screenshots, so without `--scripts` the run ends as inconclusive.

- **The generator finds a case that suits its level.** Outlaw 1 to 200 and 999999 are found, and held
  against a plain model of their rules. Eight cases of each level are pinned, as are two that take
  nearly all of the tries or all, and casebooks that older versions saved.
- **The picture shows the clues, and no more.** Tracks touch only at spots and recorded crossings, each
  keeps a print in the clear, and neither a scuff nor an arrow's place tells its direction. The tests
  read the markup of three cases of each level, and the pixels of seven that have every kind of print
  between them. They also read the pixels beside the yarn, on a phone, and in a rejection, the legend
  and the notebook. Arrows are clear of the clues in 132 cases, and are read from the pixels in two.
- **A tap or a drag takes the track that was meant,** all along every turning on the real walks of 36
  cases. Repeated taps, pinches, flags, the pencil and the keys are tested too. Touch is only
  Chromium's emulation of it.
- **The page uses each rule at the right time, on the right case.** That covers charging for hints and
  rejections, offering "Put it back", switching the pencil, links, and saving from one tab or two.
- **Its words are right,** in the notebook, the hints, the rejections and the diary, and in the markup
  that a screen reader gets. So is the ending's remark that another route fits, since the proof that
  every solution is found doesn't say that each is counted once.
- **It fits the screen.** The whole board is in view and as large as fits on 171 touch screens, a
  rejection comes into view on five, swipes reach the notebook on eight, and Undo stays put on thirteen.

The tests also compare the judge with a plain model on thousands of routes through real cases, and the
hints with another at every turning of twenty cases.

## The rules

The brief leaves the toes, the scuffs, the length of a stain, the hints and the bones open, so those
are this page's choices. So is throwing away any walk whose clues would allow both verdicts.

### The clues

- A solution runs from the doormat to the basket, and uses every stretch of track exactly once.
- Where two tracks cross, the one on top came later.
- Mud, flour and paint mark the next three stretches: fresh, fading, and then faint. A new spill
  covers the old one, and the bath washes the paws clean.
- Toes point the way that the dog went. In a Menace or an Outlaw some stretches are scuffed, and
  don't say.
- All of a case's clues come from one generated walk, and any route that fits them is accepted.

### Cases

- A level and a number always give the same case. The address names the open case, so you can send it
  to a friend, and a link that names only a level opens its first unsolved case.
- The browser keeps each case's tracing and arrows, and two tabs on one case share them.
- If a thousand tries give no perfect fit for a level, the generator takes the nearest, and the page
  stands still for a few seconds meanwhile. For an Outlaw it goes on until these four rules are met:
  1. It has at least 22 stretches, all scuffed but the first and the last.
  2. It has exactly one solution.
  3. If the stains are ignored, some route fits every other rule and gives the opposite verdict. The
     same is true if the overlaps are ignored instead.
  4. At three or more of the solution's steps, a wrong way that doesn't enter the basket contradicts
     no clue yet.
- Each of the first 200 Outlaws opens within three seconds on a desktop, and a later one can take
  longer. For the built site in headless Chromium on four cores, from a link to the board's first
  frame, the median is 0.9 seconds and the slowest is Outlaw 156, at 2.2.

### Rejections and going back

- A route is judged when it reaches the basket. A rejected one is shown the clue that contradicts its
  earliest step, or else a stretch that it missed. The yarn then stops short of the step at fault,
  and the notebook counts what the yarn shows.
- "Try again" goes back to the first wrong turning, which is one after which no route can be finished.
  If that turning comes before the step that's blamed, or before the last step of a route that only
  missed a stretch, the rejection names it too.
- A rejection's words and "Try again" come into view by themselves, with the marked place or its
  close-up, and "Try again" brings the board back. Nothing moves under a finger that's still down.
- When Start over, Try again, "Go back there", the list of spots or picking up the yarn after a
  rejection drops steps, "Put it back" restores the tracing as it was. The offer is for the latest
  drop, and ends when the tracing changes in any tab, another case is opened, or the page is reloaded.
  Undo and dragging back make no offer.

### Hints

- A hint shows the way on, and the notebook crosses out each wrong turning. A turning that begins
  another solution isn't wrong, though the hint names only one.
- After a wrong turning, a hint sends the player back instead, and crosses out nothing. It gives the
  reason against the step that lost the scent, as things stood at that step.
- A reason is the first of these that applies: the toes point the other way; the prints aren't what
  the paws would leave; it lies on an untraced track, the one that a rejection would name; it leads to
  the basket too soon; or there's no clue yet, but it's a dead end.
- Turnings are crossed out and given reasons only in the notebook, and only while their hint lasts.
  They keep their places, keys and words, and can still be taken. They stay easy to read, on a phone
  too, and a screen reader gets each reason.
- A crossed-out turning that slides under a resting pointer isn't picked out on the board until the
  pointer moves.

### Bones

- A case is worth three bones. One or two hints or rejections leave two, and more leave one. Only the
  first solving counts, and the page says what costs bones before the first move.
- Within a case, a hint counts once for each tracing at which it's asked, and a rejection once for
  each route. The same spots in the same order are the same tracing, in any tab and on any visit.
- A hint's reasons, "Put it back" and the pencil's arrows are free.

### Taps and drags

- A tap on the board traces one stretch at most. Taps that follow each other within half a second and
  20 pixels trace what the first does. A drag straight after a tap counts, and so does every tap of
  the pencil.
- At a crossing, a tap means the turning on top, or for the pencil the track on top. A drag stays with
  the turning that it has followed, on top or beneath. A track that isn't a turning from here is never
  in the way of a step.
- A tap on "This way" takes the hinted turning, and a tap on any other flag takes no step. Nor does a
  tap beside a flag take a turning that's further off than the flag. A drag and the pencil go by the
  tracks, even beneath a flag. "Start here" covers no track.

### The pencil

- A Menace or an Outlaw has a Pencil switch while its tracing is unfinished. It goes off at the
  basket, in another case and on a reload. While it's on, only the notebook and the keys change the
  tracing.
- A tap on a scuffed track, traced or not, draws an arrow toward whichever of its spots comes first in
  the alphabet. A second tap reverses it, and a third erases it. Tracks with toes, spots, drags and
  pinches draw nothing.
- While it's on, the notebook lists the scuffed tracks alphabetically, each with a button that does
  the same and states its arrow. On or off, a turning says whether its arrow points there or back.
- Arrows are guesses. They're never checked and never block a step, and nothing about them tells which
  way the dog went. Drawing one ends neither a hint nor the offer of "Put it back", and no change to
  the tracing erases one. They're hidden while the case is closed or replaying.
- An arrow is plain to see, isn't like a print, and hides neither a crossing nor its track's stain.
  On a crowded track it's smaller, and may reach onto the rim of a spot.

### Screens

- On a touch screen of at least 320 by 550, held either way, a case opens with its whole board in
  view, as large as fits. A short window with a mouse fits the whole board too.
- The board is turned on an upright screen up to 700 wide, unless that's nearly square. A wider
  upright tablet's board isn't turned, though it would be larger.
- The notebook is under the board on an upright screen and on one less than 640 wide, and otherwise
  beside it. A window just 640 wide and at least 469 tall has it below too, for the larger board.
- Where the notebook is under the board, a finger's drag on the board scrolls the page unless it
  begins on something that it could trace. While the Pencil is on, every such drag does.
- While a tracing is unfinished, pressing Undo leaves it where it is. So Undo, Start over and Hint
  are above the turnings, with "Put it back" just under them. In a closed case they come last.

## Rough edges

The owner has decided that these may stay.

- On an upright phone, a hint's reasons are below the screen until you scroll, and on a short one so
  is the verdict.
- A tap on the name of the spot that you're at can take a turning that runs beneath the name.
- A slow second tap on "Next case" can land on Hint in the new case, and cost a bone.
- Undo after a rejection takes back only the basket, so the yarn can get longer.
- In a tall, narrow window, Undo shifts a few pixels sideways when a scrollbar comes or goes.
- A swipe that begins on the board has no momentum.
- A damaged casebook opens empty, with no notice.
- If two tabs save within a few milliseconds, one can lose a step or an arrow, even in another case,
  since a browser's storage has no lock.

There are two more things to know. The browser's inspector can spoil a case, since the tracks are
painted in the order that they were walked. And a casebook from before repeats were free knows only of
the rejection that each case was left at, so its other hints and rejections can count once more.

## The code

The layout for every kind of screen is in site/layout.css. The rest is in site/src, where a file's
styles and tests have the same name as it does.

| Part | Files |
|-|-|
| The rules, and their proofs | spots, paws, clues, solver, mystery, parity, reasons, attempt, outlaw, arrows |
| Making a case | geometry, curve, floor_plan, lanes, wander, levels, cases |
| Words, aim and timing, as plain functions | words, rebuttal, story, stroke, flags, arrow_places, timeline, casebook |
| The page's state | game, replay, screen, scrolling |
| The pointer and the keys | gestures, repeats, pen, keys |
| The board | board, tracks, gait, places, signpost, props, scenery, dog, runner, spotlight |
| Around the board | app, picker, notebook, pencil, hint, ending, legend |
| The tests' helpers | samples, playing, pointing, viewing, drawing, photo, reading, host/screenshots.mjs |

Links and saved tracings name a case by its level and number. So any change to the floor plan or the
generator changes which cases they mean, and the pinned cases say so. A redrawn paw or a new color may
need new measurements in reading.tests.

The page uses Stet's look, icons, tooltips and shortcuts. It leaves out extra/zoomable, since that
pans when it's dragged and here a drag is the stroke, so a pinch is left to the browser. It leaves out
extra/undo, since a tracing is its own history and only one drop is kept. "Put it back" isn't a
toast, since the offer has to stay until the tracing changes, and a toast would lie over the board or
the notebook's buttons all that time. The pencil's list isn't an extra/data_table, since it's one
column of buttons in a fixed order.

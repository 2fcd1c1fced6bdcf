# Reviews

## 2027-01-09, at f88d582

I found three bugs, all in the board's layout and input. I found none in the judge, the hints'
reasons or the bones. Each was seen in the built site, in headless Chromium, from an empty casebook.
Touch was emulated. Points are in pixels from the window's top left corner.

### Bugs, worst first

**1. On the side of a phone that's 640 pixels long or less, the board is cut off and is hard to scroll.**
- Input: open Menace 1 on a touch screen of 640 by 360. 568 by 320 is cut off too, and 641 by 360 isn't.
- Right answer: README.md says "On a phone's side, the whole board is in view beside the notebook."
- What it did: the board is 416 pixels tall, and runs from 65 to 481. The bath, the laundry and the
  gnome are out of sight, and the notebook is under the board, at 490. A swipe on the board doesn't
  scroll, and a swipe on the header moves the page by less than the header's height. After that, the
  only place from which a finger could scroll was the 8-pixel margin beside the board.

**2. A tap on a hint's "This way" can take a turning that the same hint has crossed out.**
- Input: Puppy 2 at 1280 by 800: flour, cake, food bowl, slippers, Hint. The scent leads on to the
  teddy, and the mud is crossed out. Click the middle of the words "This way", at (474, 465).
- Right answer: the tracing goes to the teddy, or stays where it is. A player who has paid for a hint
  and presses "This way" mustn't be sent another way.
- What it did: the tracing went to the mud, and the hint was gone. Another hint, which counts again,
  says "You lost the scent at the slippers". The flag also hides part of the crossing that the mud's
  reason speaks of. Along the real walks of the first 40 cases of each level, 15 of the 200 cases have
  such a flag on a wide screen.

**3. Where two tracks from the same spot cross, a tap or a drag on one can trace the other.**
- Input, a tap: Puppy 5 at 1280 by 800: flour. Click (429, 279), the middle of a print that's in
  plain view on the track to the cat, where that lies on top of the track to the mud.
- Input, a drag: Puppy 7 at 1280 by 800: bath, teddy. Drag from the teddy along the middle of the
  track to the mud, and let go at (596, 302), just short of the mud, where the track to the bone
  crosses it.
- Right answer: the cat, and the mud. README.md says that a player can "tap a track" or drag along
  the prints, and those are the tracks that were tapped and followed. Letting go past the middle of a
  track finishes it anywhere else, and the pencil takes a tap at a crossing to mean the track on top.
- What it did: the tap went to the mud, by the track that's hidden at that point. The drag went to
  the bone, which is a wrong turning, though the pointer had followed the right one all the way. A
  finger at 390 by 800 did the same in both. Along the same 200 walks, 87 cases have a print that's
  mistaken like this when it's tapped, including 22 of the 40 Puppies.

### For the owner to decide

- **Two tabs that save at once lose a step,** as README.md warns. They needn't be on the same case.
  With Menace 1 in one and Menace 7 in the other, I sent the key 1 to both together, and Menace 1 went
  back to the doormat with no notice. One person could hardly do that by hand.
- **A damaged casebook opens empty, with no notice.** With its last nine characters cut off, a solved
  case was unsolved again. The old text is kept as casebook.unread, which a player can't reach.
- **On an upright phone, Hint shows none of its reasons until the player scrolls.** In the ticket's
  case 4 at 390 by 800, they end between 870 and 1210 pixels down, and the hint's own words at 1295.
  Nothing on the screen says that they're there.
- **Undo after a rejection can lengthen the yarn.** Puppy 1: teddy, bath, cake, flour, mud, cat,
  basket shows 1 of 11 traced. Undo takes back only the basket, and so shows 6 of 11.

### What I tried, and found right

- 287 cases with random numbers, from all five levels, played to the verdict with random wrong
  turnings. Their 2,265 hints, 88 rejections, verdicts and bones all matched a model of my own, which
  took its tracks and crossings from the drawing. Fifteen of the cases had more than one solution.
- The hints in each of the ticket's seven cases, and the keys while the Pencil has the focus.
- A double click or tap on nine of the notebook's controls, at five sizes of screen.
- Two tabs that take turns with hints, arrows and "Put it back", a frozen tab, and the Back button.
- Storage that's full or refused. The page says so, and plays on.
- Eleven odd links, and a mouse that's let go outside the board.
- Outlaw 201 to 800, for the search that has no limit. The slowest opened in 1.7 seconds.

## 2027-01-09, a second review, at 0003a9d

I looked where the review above didn't, and found three more bugs, again in layout and input. The
code hasn't changed, so its three are still open too. Each of mine was seen in the built site, in
headless Chromium, from an empty casebook. Touch was emulated, and points are given as above.

### Bugs, worst first

**4. A double click or tap on a track can take a second step, and can cost a bone.**
- Input: Scamp 32 at 1280 by 800: cake, flour. Double-click (314, 262), the middle of a floury print
  on the track to the food bowl, which is the right turning. Or, as the first move of Puppy 1,
  double-click (286, 531), a print on the track to the teddy.
- Right answer: one step, to the food bowl or the teddy, as a single click there gives. Only one track
  was pressed, and a double click on a turning in the notebook takes just one step.
- What it did: Scamp 32 went to the food bowl and then on to the basket. The route was rejected, and
  the third bone was lost for good. Puppy 1 went to the teddy and then on to the bath, a wrong turning.
  A double tap at 390 by 800 did the same in both. Along the real walks of the first 40 cases of each
  level, 50 of the 200 cases have an uncovered print where a double click also leaves the real walk.

**5. On a small upright tablet or an unfolded phone, the board is taller than the screen, and a swipe
on it doesn't scroll.** This is like bug 1, but upright, so a cure for a phone's side may miss it.
- Input: open Puppy 1 on a touch screen of 690 by 829. 673 by 760, 600 by 850 and 540 by 720 are cut
  off too, and 744 by 1040 isn't.
- Right answer: the whole board is in view, or a finger can easily bring the rest into view. SPEC.md
  has the player trace the afternoon "in one stroke", reading the clues on the way.
- What it did: the board runs from 65 to 1076, and the notebook starts at 1085. The tulips, which the
  solution visits, are out of sight, as are Undo and Hint. Four swipes on the board moved the page by
  nothing, and one on the header moved it by 23 pixels. A swipe in the 8-pixel margin did scroll it.

**6. Undo moves from under the finger, so a second tap can drop the whole tracing or redo the step.**
- Input: Puppy 1 on a touch screen of 1024 by 690: teddy, paint, mud, tulips. Tap Undo at (741, 477),
  and tap the same point a second later. Or at 844 by 390: teddy, paint. Scroll 26 pixels down to see
  Undo, and tap it at (589, 360) twice, a second apart.
- Right answer: two steps are taken back, as they are at 1180 by 740. Tapping Undo several times is
  the usual way to back out of a wrong turning.
- What it did: on the tablet, "doormat" in the list of spots had taken Undo's place, and the second
  tap dropped every step. "Put it back" was offered. On the phone, "To the paint" had taken its place,
  and the second tap traced the step again. Over 135 steps of nine cases, Undo moved from under its own
  middle 59 times at 844 by 390, 53 at 1024 by 690, twice at 1280 by 800, and never at 390 by 800.

### For the owner to decide

- **On a short upright phone, the verdict is never shown unless the player scrolls.** Drag through
  Puppy 1 at 390 by 664. The replay ends with only the header and the board in view, and "The cake
  fell after the bath" is at 705. A rejection comes into view by itself, but a solving doesn't.
- **A tap on the name of the spot that the player is at can take a turning.** Puppy 3 at 1280 by 800:
  food bowl. A click on the end of the words "food bowl", at (250, 351), goes to the paint, whose
  track runs beneath them. It's a wrong turning.
- **A slow second tap on "Next case" can buy a hint in the new case.** Solve Puppy 1 at 768 by 950, with
  the button at (561, 858), and tap there twice, 0.8 seconds apart. Puppy 2 opens with a bone lost.

### What I tried, and found right

- 3,840 random actions in two tabs on one casebook: keys, buttons, taps, drags, arrows, reloads, and a
  key, another case or a turn of the screen in the middle of a drag. Nothing panicked, no earned bone
  changed, and an unfinished tracing's count always matched what was saved.
- The 1,040 arrows of Menace and Outlaw 67 to 106. A tap on the middle of each reversed just that one.
- Tab and Enter through several turnings, the number pad, digits that need Shift, and Caps Lock.
- Dark mode and forced colors, with a hint's reasons and the pencil's list showing.
- Twelve sizes of a phone's side, from 667 by 280 to 915 by 332. The whole board was in view in each.
- The Back button with the Pencil on, with and without the browser's page cache.
- A quick double tap on "Next case", even while the slowest Outlaw is being made.
- A casebook of 2,000 solved cases. A move took under 0.2 seconds, and the total of bones was right.

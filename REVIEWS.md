# Reviews

## 2027-01-09, at f88d582

I found three bugs, all in the board's layout and input. I found none in the judge, the hints'
reasons or the bones. Each was seen in the built site, in headless Chromium, from an empty casebook.
Touch was emulated. Points are in pixels from the window's top left corner.

### Bugs, worst first

**1. On the side of a phone that's 640 pixels long or less, the board is cut off and is hard to scroll.**
- Input: open Menace 1 on a touch screen of 640 by 360. 568 by 320 is cut off too, and 641 by 360 isn't.
- Right answer: README.md says "On a phone's side, the whole board is in view beside the notebook."
- What it did: the board is 416 pixels tall, and runs from 65 to 481. The bath, the laundry and the
  gnome are out of sight, and the notebook is under the board, at 490. A swipe on the board doesn't
  scroll, and a swipe on the header moves the page by less than the header's height. After that, the
  only place from which a finger could scroll was the 8-pixel margin beside the board.

**2. A tap on a hint's "This way" can take a turning that the same hint has crossed out.**
- Input: Puppy 2 at 1280 by 800: flour, cake, food bowl, slippers, Hint. The scent leads on to the
  teddy, and the mud is crossed out. Click the middle of the words "This way", at (474, 465).
- Right answer: the tracing goes to the teddy, or stays where it is. A player who has paid for a hint
  and presses "This way" mustn't be sent another way.
- What it did: the tracing went to the mud, and the hint was gone. Another hint, which counts again,
  says "You lost the scent at the slippers". The flag also hides part of the crossing that the mud's
  reason speaks of. Along the real walks of the first 40 cases of each level, 15 of the 200 cases have
  such a flag on a wide screen.

**3. Where two tracks from the same spot cross, a tap or a drag on one can trace the other.**
- Input, a tap: Puppy 5 at 1280 by 800: flour. Click (429, 279), the middle of a print that's in
  plain view on the track to the cat, where that lies on top of the track to the mud.
- Input, a drag: Puppy 7 at 1280 by 800: bath, teddy. Drag from the teddy along the middle of the
  track to the mud, and let go at (596, 302), just short of the mud, where the track to the bone
  crosses it.
- Right answer: the cat, and the mud. README.md says that a player can "tap a track" or drag along
  the prints, and those are the tracks that were tapped and followed. Letting go past the middle of a
  track finishes it anywhere else, and the pencil takes a tap at a crossing to mean the track on top.
- What it did: the tap went to the mud, by the track that's hidden at that point. The drag went to
  the bone, which is a wrong turning, though the pointer had followed the right one all the way. A
  finger at 390 by 800 did the same in both. Along the same 200 walks, 87 cases have a print that's
  mistaken like this when it's tapped, including 22 of the 40 Puppies.

### For the owner to decide

- **Two tabs that save at once lose a step,** as README.md warns. They needn't be on the same case.
  With Menace 1 in one and Menace 7 in the other, I sent the key 1 to both together, and Menace 1 went
  back to the doormat with no notice. One person could hardly do that by hand.
- **A damaged casebook opens empty, with no notice.** With its last nine characters cut off, a solved
  case was unsolved again. The old text is kept as casebook.unread, which a player can't reach.
- **On an upright phone, Hint shows none of its reasons until the player scrolls.** In the ticket's
  case 4 at 390 by 800, they end between 870 and 1210 pixels down, and the hint's own words at 1295.
  Nothing on the screen says that they're there.
- **Undo after a rejection can lengthen the yarn.** Puppy 1: teddy, bath, cake, flour, mud, cat,
  basket shows 1 of 11 traced. Undo takes back only the basket, and so shows 6 of 11.

### What I tried, and found right

- 287 cases with random numbers, from all five levels, played to the verdict with random wrong
  turnings. Their 2,265 hints, 88 rejections, verdicts and bones all matched a model of my own, which
  took its tracks and crossings from the drawing. Fifteen of the cases had more than one solution.
- The hints in each of the ticket's seven cases, and the keys while the Pencil has the focus.
- A double click or tap on nine of the notebook's controls, at five sizes of screen.
- Two tabs that take turns with hints, arrows and "Put it back", a frozen tab, and the Back button.
- Storage that's full or refused. The page says so, and plays on.
- Eleven odd links, and a mouse that's let go outside the board.
- Outlaw 201 to 800, for the search that has no limit. The slowest opened in 1.7 seconds.

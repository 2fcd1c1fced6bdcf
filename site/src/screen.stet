// How the page suits its screen. On a phone that's held upright, the board is turned a quarter
// turn so as to fill it.
import ./floor_plan { height, width }
import ./geometry { Point }

// On a screen that's any nearer to square, the board is larger as it is.
const upright_phone = "(max-aspect-ratio: 12/13) and (max-width: 700px)"

// A phone's side of 640 has the notebook beside the board. A window of that width that's as tall as
// 469 has room for the board right across it.
const narrow = "(orientation: portrait), (width < 640px), (width = 640px) and (min-height: 469px)"

pub var is_turned = Window.matches_media(upright_phone)

// Whether the notebook is under the board, and not beside it.
pub var is_stacked = Window.matches_media(narrow)

task follow_window {
  loop {
    await Window.wait_for(["resize"])
    @is_turned = Window.matches_media(upright_phone)
    @is_stacked = Window.matches_media(narrow)
  }
}

pub live view_box = if @is_turned { "0 0 {height} {width}" } else { "0 0 {width} {height}" }

// `turn` is the transform for the whole floor plan, and `unturn` stands a thing on it upright
// again.
pub live turn: Text? = if @is_turned { "translate({height} 0) rotate(90)" } else { none }
pub live unturn = if @is_turned { " rotate(-90)" } else { "" }

// Where a point of the floor plan is in the view box.
pub fn shown_at(point: Point) -> Point {
  if @is_turned { Point(height - point.y, point.x) } else { point }
}

// The point of the floor plan that's under the pointer, in an event on the board.
pub fn point_of(event: PointerEvent) -> Point {
  (across, down) = (event.x / event.width, event.y / event.height)
  if @is_turned {
    Point(down * width, (1.0 - across) * height)
  } else {
    Point(across * width, down * height)
  }
}

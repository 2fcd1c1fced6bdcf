// What the drawing and the pointer need to know of the layout, which site/layout.css decides.
import browser
import ./floor_plan { height, width }
import ./geometry { Point }

// On a phone that's held upright, the board is turned a quarter turn so as to fill it.
pub var is_turned = layout_says("--is-turned")

// Whether the notebook is under the board, and not beside it.
pub var is_stacked = layout_says("--is-stacked")

fn layout_says(property: Str) -> Bool {
  window.get_computed_style(document.document_element).get_property_value(property).trim() == "yes"
}

task follow_window {
  loop {
    await Window.wait_for(["resize"])
    @is_turned = layout_says("--is-turned")
    @is_stacked = layout_says("--is-stacked")
  }
}

pub live view_box = if @is_turned { "0 0 {height} {width}" } else { "0 0 {width} {height}" }

// `turn` is the transform for the whole floor plan, and `unturn` stands a thing on it upright
// again.
pub live turn: Text? = if @is_turned { "translate({height} 0) rotate(90)" } else { none }
pub live unturn = if @is_turned { " rotate(-90)" } else { "" }

// Where a point of the floor plan is in the view box.
pub fn shown_at(point: Point) -> Point {
  if @is_turned { Point(height - point.y, point.x) } else { point }
}

// The point of the floor plan that's under the pointer, in an event on the board.
pub fn point_of(event: PointerEvent) -> Point {
  (across, down) = (event.x / event.width, event.y / event.height)
  if @is_turned {
    Point(down * width, (1.0 - across) * height)
  } else {
    Point(across * width, down * height)
  }
}

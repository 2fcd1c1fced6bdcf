// The pixels that Chromium really shows, for the tests that look at the page as a player does.
import test_tabs { BrowserTab, css }
import ./drawing { number_in }
import ./geometry { Point }

pub data Color { r: Int, g: Int, b: Int }

// From 0 for black to 255 for white.
pub fn Color.brightness(self) -> Int { (30 * @r + 59 * @g + 11 * @b) / 100 }

// host/screenshots.mjs answers this, so the tests that use it need `--scripts`.
pub port Screenshots {
  open(name: Str)
  color_at(name: Str, x: Int, y: Int) -> Color
}

// A screenshot, seen in some part's own units. The origin and the unit steps are in its pixels.
pub type Photo { name: Text, origin: Point, across: Point, down: Point }

// `pixel_ratio` is the one that the tab was resized to.
pub fn Photo.of(tab: BrowserTab, name: Str, pixel_ratio: F64) -> Photo {
  tab.screenshot(name)
  Screenshots.open(name)
  Photo { name, origin: Point {}, across: Point(pixel_ratio, 0.0), down: Point(0.0, pixel_ratio) }
}

fn Photo.pixel_of(self, point: Point) -> Point { @origin + @across * point.x + @down * point.y }

pub fn Photo.color_at(self, point: Point) -> Color {
  pixel = @pixel_of(point)
  (some(x), some(y)) =
    (pixel.x.floor().to_int(), pixel.y.floor().to_int()) else panic("that point is nowhere")
  Screenshots.color_at(@name, x, y)
}

// The same photo seen from a point, with `ahead` as one step along x.
pub fn Photo.from(self, point: Point, ahead: Point) -> Photo {
  origin = @pixel_of(point)
  (across, down) = (@pixel_of(point + ahead) - origin, @pixel_of(point + ahead.turned()) - origin)
  Photo { name: @name, origin, across, down }
}

// A photo of the window, seen in the units of one of its `<svg>`s.
pub fn Photo.inside(self, tab: BrowserTab, svg: Str) -> Photo {
  box = tab.bounding_box(css(svg))
  view = (tab.attribute(css(svg), "viewBox") else "").split(' ').list().map(number_in)
  scale = box.width / view[2]

  // Chromium draws it from the nearest whole pixel.
  @from(Point(box.x.round(), box.y.round()) - Point(view[0], view[1]) * scale, Point(scale, 0.0))
}

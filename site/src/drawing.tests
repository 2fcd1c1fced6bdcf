// Reads a track back from the page's markup. `track` is a selector for it.
import test_tabs { BrowserTab, css }
import ./curve { Pose }
import ./geometry { Point }

// Such as "fading mud", or nothing for clean prints.
pub fn stain_of(tab: BrowserTab, track: Str) -> Text {
  classes = tab.attribute(css(track), "class") else ""
  ["fresh", "fading", "faint", "mud", "flour", "paint"].filter(it => classes.contains(it)).join(" ")
}

// Where each print stands, and the way that it's turned.
pub fn prints_of(tab: BrowserTab, track: Str) -> List<Pose> {
  List.filled_by(tab.count(css("{track} use")), index => {
    transform = tab.attribute(css("{track} use:nth-of-type({index + 1})"), "transform") else ""
    (place, some(turn)) = transform.cut_text(") rotate(") else panic("the print isn't turned")
    angle = number_in(turn.replace(")", "")).to_radians()
    Pose {
      point: point_in(place.replace("translate(", "")),
      heading: Point(angle.cos(), angle.sin()),
    }
  })
}

// Where one of the board's arrows stands. Its heading points to its tip, and is as long as its
// scale.
pub fn arrow_of(tab: BrowserTab, index: Int) -> Pose {
  transform = tab.attribute(css(".arrow:nth-child({index + 1} of .arrow)"), "transform") else ""
  [place, turn, scale] = transform.split_text(") ")
      .list()
      .map(it => (it.cut('(').1 else "").replace(")", ""))
    else panic("an arrow is placed, turned and scaled")
  angle = number_in(turn).to_radians()
  Pose { point: point_in(place), heading: Point(angle.cos(), angle.sin()) * number_in(scale) }
}

pub fn point_in(text: Str) -> Point {
  (x, some(y)) = text.cut(' ') else panic("a point has two numbers")
  Point(number_in(x), number_in(y))
}

pub fn number_in(text: Str) -> F64 { text.to_float() else panic("that isn't a number") }

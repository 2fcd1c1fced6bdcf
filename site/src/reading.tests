// Reads the clues from pixels alone, by what the legend tells a player to look for.
import ./geometry { Point }
import ./photo { Color, Photo }

// Mud is dark brown, flour is white and paint is blue. No floor is any of those, even when tinted.
pub fn ink_of(color: Color) -> Text? {
  Color { r, g, b } = color
  if min(r, min(g, b)) > 245 { return "flour" }
  if b > 180 and r < 60 and g < 100 { return "paint" }
  if r < 110 and r > g + 20 and g > b + 15 { return "mud" }
  none
}

// Whether a line is drawn anywhere between two points.
fn is_lined(photo: Photo, from: Point, to: Point) -> Bool {
  count = (from.distance_to(to) * 3.0).to_int_clamped(1, 100)
  for index in 0..=count {
    if photo.color_at(from + (to - from) * (F64(index) / F64(count))).brightness() < 110 {
      return true
    }
  }

  false
}

// The rest take a photo from the middle of one print, which lies along x.

// A paw's heel is one curve, and at its other end there's a gap between two toes.
fn has_toes_at(print: Photo, end: F64) -> Bool {
  not has_heel_at(print, end)
    and [-3.5, 3.5].all(side => is_lined(print, Point(9.0 * end, side), Point(11.0 * end, side)))
}

// The gap is only three pixels wide, so this looks for it a pixel to either side too.
fn has_heel_at(print: Photo, end: F64) -> Bool {
  [-0.5, 0.0, 0.5].all(side => is_lined(print, Point(8.0 * end, side), Point(9.7 * end, side)))
}

// Such as "fading mud, toes ahead". A stain fades from the toes, then from the pad, and is last
// seen as a speck.
pub fn read_print(print: Photo) -> Text {
  is_scuff = has_heel_at(print, 1.0) and has_heel_at(print, -1.0)
  if is_scuff {
    toes = [Point(2.0, -7.0), Point(-2.0, 7.0)]
    return "{stain_in(print, Point {}, [Point(6.0, 0.0), Point(-6.0, 0.0)], toes)}, scuffed"
  }

  for (end, words) in [(1.0, "toes ahead"), (-1.0, "toes behind")] {
    if not (has_toes_at(print, end) and has_heel_at(print, -end)) { continue }
    pad = [Point(-6.3 * end, -4.6), Point(-6.3 * end, 4.6)]
    toes = [Point(7.0 * end, -3.4), Point(7.0 * end, 3.4)]
    return "{stain_in(print, Point(-3.5 * end, 0.0), pad, toes)}, {words}"
  }

  "no print"
}

fn stain_in(print: Photo, speck: Point, pad: [Point], toes: [Point]) -> Text {
  inks = ([speck].list() + pad + toes).map(point => ink_of(print.color_at(point)) else "")
  ink = inks[0]
  if inks.all(it => it == "") { return "clean" }
  if inks == [ink, ink, ink, ink, ink] { return "fresh {ink}" }
  if inks == [ink, ink, ink, "", ""] { return "fading {ink}" }
  if inks == [ink, "", "", "", ""] { return "faint {ink}" }
  "blotched {inks.join("/")}"
}

// This takes a photo from a point on the middle of a track, which runs along x. On each side, a
// track has a dark edge.
pub fn has_edge(track: Photo, side: F64) -> Bool {
  is_lined(track, Point(0.0, 13.2 * side), Point(0.0, 14.4 * side))
}

// Beyond that edge it leaves a strip of floor, with no line or stain of any track that it treads
// on.
pub fn has_gap(track: Photo, side: F64) -> Bool {
  [15.8, 16.8].all(out => 135 < track.color_at(Point(0.0, out * side)).brightness() < 215)
}

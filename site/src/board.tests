import test_tabs { BrowserTab, css, open_tab }
import ./floor_plan { position }
import ./spots { Spot }
import ./tracks { coordinates }

with test_tabs

// Reads back a track from the drawing, counting from the bottom one up.
fn drawn_track(tab: BrowserTab, layer: Int) -> Text {
  track = ".board .tracks > :nth-child({layer + 1})"
  classes = tab.attribute(css(track), "class") else ""
  words =
    ["fresh", "fading", "faint", "mud", "flour", "paint"].filter(word => classes.contains(word))
  path = tab.attribute(css("{track} .edge"), "d") else ""
  ends = Spot.all.filter(spot => path.contains(coordinates(position(spot))))
  "{ends.map(spot => spot.name).join("-")} {words.join(" ")}".trim()
}

test "each track is drawn with its stain, and over the ones that came before it" {
  tab = open_tab("/")
  expect tab.count(css(".board .tracks > *")) == 11
  expect List.filled_by(11, layer => drawn_track(tab, layer)) == [
    "doormat-teddy",
    "paint-teddy",
    "mud-paint fresh paint",
    "mud-tulips fresh mud",
    "teddy-tulips fading mud",
    "bath-teddy faint mud",
    "cake-bath",
    "cake-flour",
    "flour-mud fresh flour",
    "mud-cat fresh mud",
    "basket-cat fading mud",
  ]
}

test "the toes point the way that the dog went" {
  tab = open_tab("/")

  // From the paint to the mud is almost straight up the picture.
  transform = tab.attribute(css(".board .tracks > :nth-child(3) use:nth-of-type(4)"), "transform")
  (_, some(angle)) = (transform else "").cut_text("rotate(") else panic("the print isn't turned")
  expect -110 < (angle.replace(")", "").to_int() else 0) < -70
}

test "a scuffed track has no toes to give its direction away" {
  tab = open_tab("/?level=menace&case=1")
  expect tab.count(css(".board .prints:has([href='#scuff'])")) == 6
  expect tab.count(css(".board .prints:has([href='#paw'])")) == 17
}

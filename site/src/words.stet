// What the notebook says about the clues.
import ./clues { Evidence, Step, Stretch }
import ./reasons { Reason }

// The spots are named in a fixed order, which says nothing about the way that the dog went.
pub fn track_name(stretch: Stretch) -> Text {
  (from, to) = (stretch.from, stretch.to)
  (one, other) = if Int(from) < Int(to) { (from, to) } else { (to, from) }
  "the track between the {one.label} and the {other.label}"
}

// What the prints look like to someone who's about to take a step.
pub fn prints_ahead(stretch: Stretch, step: Step) -> Text {
  toes = if stretch.is_scuffed {
    "scuffed"
  } else if stretch.from == step.from {
    "heading there"
  } else {
    "coming back"
  }

  "{stretch.prints.label()}, {toes}"
}

// What a hint says against a wrong turning.
pub fn why_not(evidence: Evidence, reason: Reason) -> Text {
  match reason {
    :contradicts(:toes) => "The toes point the other way."
    :contradicts(:stain(carried)) => "The prints should be {carried.label()}."
    :contradicts(:overlap(under)) =>
      "It lies on {track_name(evidence.stretches[under])}, which has to come first."
    :early_nap => "It isn't nap time yet."
    :dead_end => "No clue yet, but it's a dead end."
  }
}

// A stretch's crossings, for someone who can't see them.
pub fn crossings_of(evidence: Evidence, stretch: Int) -> Text {
  sentences = evidence.overlaps.filter_map(it => {
    if it.top == stretch {
      return "It lies on top of {track_name(evidence.stretches[it.under])}."
    }

    if it.under == stretch {
      return "It lies under {track_name(evidence.stretches[it.top])}."
    }

    none
  })

  sentences.sorted().join(" ")
}

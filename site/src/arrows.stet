// A player's guesses at which way the scuffed tracks were walked. Nothing here is given the real
// walk, and the judge is never given an arrow.
import ./clues { Evidence, Stretch }
import ./spots { Spot }

pub data Arrow { from: Spot, to: Spot }

// A track's two spots, in alphabetical order. It's all that the pencil knows of a track.
pub data Ends { first: Spot, second: Spot }

pub fn ends_of(stretch: Stretch) -> Ends {
  claim stretch.joins(result.first, result.second) and result.first.label <= result.second.label

  (from, to) = (stretch.from, stretch.to)
  if from.label < to.label {
    Ends { first: from, second: to }
  } else {
    Ends { first: to, second: from }
  }
}

pub proof fn ends_hide_the_way(stretch: Stretch) {
  claim ends_of(stretch) == ends_of(Stretch { ..stretch, from: stretch.to, to: stretch.from })
}

// The stretches are numbered in the order that they were walked, so they mustn't be listed in it.
pub fn scuffed_tracks(evidence: Evidence) -> List<Ends> {
  claim is_permutation(result, evidence.stretches.filter(it => it.is_scuffed).map(ends_of))
  claim every i in 1..result.size {
    (result[i - 1].first.label, result[i - 1].second.label)
      <= (result[i].first.label, result[i].second.label)
  }

  tracks = evidence.stretches.filter(it => it.is_scuffed).map(ends_of)
  tracks.sorted_by(it => (it.first.label, it.second.label))
}

// The spot that a track's arrow points toward, if it has one.
pub fn tip_of(arrows: [Arrow], track: Ends) -> Spot? {
  if arrows.has(Arrow { from: track.second, to: track.first }) { return track.first }
  if arrows.has(Arrow { from: track.first, to: track.second }) { track.second } else { none }
}

// Draws an arrow, reverses it or erases it.
pub fn mark(edit arrows: List<Arrow>, track: Ends) {
  spec before = tip_of(old arrows, track)
  claim if before is none { tip_of(arrows, track) == track.first }
  claim if track.first != track.second and before == track.first {
    tip_of(arrows, track) == track.second
  }

  claim if track.first != track.second and before == track.second { tip_of(arrows, track) is none }

  // Every other track keeps its arrow, whichever tab drew that.
  claim every other: Ends {
    if other != track and other != Ends { first: track.second, second: track.first } {
      tip_of(arrows, other) == tip_of(old arrows, other)
    }
  }

  drawn = Arrow { from: track.second, to: track.first }
  reversed = Arrow { from: track.first, to: track.second }
  tip = tip_of(arrows, track)
  arrows.retain(it => it != drawn and it != reversed)
  if tip is none { arrows.push(drawn) }
  if tip == track.first { arrows.push(reversed) }
}

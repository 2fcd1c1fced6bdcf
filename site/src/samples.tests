// Small cases that were worked out by hand, for the tests of several files.
import ./clues { Evidence, Overlap, Step, Stretch }
import ./spots { Spot }

// Two loops start from the cat: one by the cake, and one by the bath. All of the prints are clean,
// so only an overlap can say which loop came first.
pub fn two_loops(overlaps: [Overlap]) -> Evidence {
  ends: List<(Spot, Spot)> = [
    (:doormat, :cat),
    (:cat, :cake), (:cake, :bowl), (:bowl, :cat),
    (:cat, :bath), (:bath, :teddy), (:teddy, :cat),
    (:cat, :basket),
  ]
  Evidence { stretches: ends.map(((from, to)) => Stretch { from, to, prints: :plain }), overlaps }
}

pub const cake_first: List<Spot> = [:cat, :cake, :bowl, :cat, :bath, :teddy, :cat, :basket]
pub const bath_first: List<Spot> = [:cat, :bath, :teddy, :cat, :cake, :bowl, :cat, :basket]

// The same two loops, but the dog came by the mud, and only the cake's loop is muddy.
pub fn muddy_loops() -> Evidence {
  var evidence = two_loops([])
  evidence.stretches[0] = Stretch { from: :mud, to: :cat, prints: :stained(:mud, :fresh) }
  evidence.stretches[1].prints = :stained(:mud, :fading)
  evidence.stretches[2].prints = :stained(:mud, :faint)
  evidence.stretches.push(Stretch { from: :doormat, to: :mud, prints: :plain })
  evidence
}

// The route from the doormat through each of these places.
pub fn route_by(evidence: Evidence, places: [Spot]) -> List<Step> {
  var route = List<Step>(), from = Spot.doormat
  for to in places {
    stretch = evidence.stretches.find_where(it => it.joins(from, to)) else panic("there's no track")
    route.push(Step { stretch, from, to })
    from = to
  }

  route
}

// Small cases that were worked out by hand, and routes through cases, for the tests of several
// files.
import ./attempt { Attempt }
import ./clues { Evidence, Overlap, Step, Stretch }
import ./mystery { Mystery, Walk }
import ./spots { Spot }

// Two loops start from the cat: one by the cake, and one by the bath. All of the prints are clean,
// so only an overlap can say which loop came first.
pub fn two_loops(overlaps: [Overlap]) -> Evidence {
  ends: List<(Spot, Spot)> = [
    (:doormat, :cat),
    (:cat, :cake), (:cake, :bowl), (:bowl, :cat),
    (:cat, :bath), (:bath, :teddy), (:teddy, :cat),
    (:cat, :basket),
  ]
  Evidence { stretches: ends.map(((from, to)) => Stretch { from, to, prints: :plain }), overlaps }
}

pub const cake_first: List<Spot> = [:cat, :cake, :bowl, :cat, :bath, :teddy, :cat, :basket]
pub const bath_first: List<Spot> = [:cat, :bath, :teddy, :cat, :cake, :bowl, :cat, :basket]

// With this, whichever loop is walked second treads on the first.
pub const second_on_first = Overlap { top: 5, under: 2 }

// The same two loops, but the dog came by the mud, and only the cake's loop is muddy.
pub fn muddy_loops() -> Evidence {
  var evidence = two_loops([])
  evidence.stretches[0] = Stretch { from: :mud, to: :cat, prints: :stained(:mud, :fresh) }
  evidence.stretches[1].prints = :stained(:mud, :fading)
  evidence.stretches[2].prints = :stained(:mud, :faint)
  evidence.stretches.push(Stretch { from: :doormat, to: :mud, prints: :plain })
  evidence
}

// The route from the doormat through each of these places.
pub fn route_by(evidence: Evidence, places: [Spot]) -> List<Step> {
  var route = List<Step>(), from = Spot.doormat
  for to in places {
    stretch = evidence.stretches.find_where(it => it.joins(from, to)) else panic("there's no track")
    route.push(Step { stretch, from, to })
    from = to
  }

  route
}

// The dog's own walk from the doormat through each of these places, which leaves these overlaps.
pub fn walk_by(places: [Spot], overlaps: [Overlap]) -> Walk {
  var walk = Walk()
  for index, spot in places {
    walk.go(spot, crossed: overlaps.filter(it => it.top == index).map(it => it.under))
  }

  walk
}

pub fn mystery_by(places: [Spot], overlaps: [Overlap]) -> Mystery {
  Mystery.of(walk_by(places, overlaps)) else panic("the clues leave the verdict in doubt")
}

// The tracing before each step of a route.
pub fn tracings_along(mystery: Mystery, route: [Step]) -> List<Attempt> {
  places = route.map(step => step.to)
  List.filled_by(places.size, count => Attempt.through(mystery, places[..count]))
}

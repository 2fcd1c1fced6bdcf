// Sends a dog wandering, along lanes that can all be read once they're drawn together.
import random { Rng }
import ./geometry { Point }
import ./lanes { Lane, Meeting }
import ./paws
import ./spots { Spot }

// After this many dead ends it's quicker to start a walk afresh than to go on backing up.
const most_dead_ends = 40

// Two crossings any closer than this would hide each other.
pub const crossing_gap = 52.0

// Where a leg of the walk treads on the earlier one whose index is `under`.
pub data Tread { under: Int, point: Point }

pub data Leg { lane: Lane, treads: List<Tread> }

// A leg while the search is on, with its lane as an index so that it's cheap to copy.
data Choice { lane: Int, from: Spot, to: Spot, treads: List<Tread> }

pub type Wanderer {
  lanes: List<Lane>,

  // Comparing two lanes is slow, and the same pairs come up again and again.
  meetings: List<Meeting?>,
  taken: List<Choice> = [],
  dead_ends: Int = 0,
}

pub fn Wanderer.new() -> Wanderer {
  all = lanes.survey()
  Wanderer { lanes: all, meetings: List.filled(all.size * all.size, none) }
}

// A walk of so many legs from the doormat to the basket, with one visit to the cake and one to the
// bath. It's none if this try came to nothing.
pub fn Wanderer.wander(edit self, edit rng: Rng, leg_count: Int) -> List<Leg>? {
  @taken.clear()
  @dead_ends = 0
  if not @extend(edit rng, leg_count) { return none }
  @taken.map(choice => {
    lane = @lanes[choice.lane]
    Leg { lane: if lane.to == choice.to { lane } else { lane.reversed() }, treads: choice.treads }
  })
}

fn Wanderer.extend(edit self, edit rng: Rng, legs_left: Int) -> Bool {
  if legs_left == 0 { return true }

  var choices = @choices(legs_left)
  while @dead_ends < most_dead_ends {
    picked = rng.weighted(choices.map(choice => @appeal(choice))) else break
    @taken.push(choices.swap_remove(picked))
    if @extend(edit rng, legs_left - 1) { return true }
    _ = @taken.pop()
  }

  @dead_ends += 1
  false
}

fn Wanderer.choices(edit self, legs_left: Int) -> List<Choice> {
  here = @taken.last()?.to else spots.start
  destinations = Spot.all.filter(to => @may_visit(to, legs_left) and not @has_joined(here, to))
  var choices = List<Choice>()
  for lane in 0..@lanes.size {
    (one, other) = (@lanes[lane].from, @lanes[lane].to)
    if one != here and other != here { continue }
    to = if one == here { other } else { one }
    if not destinations.has(to) { continue }
    if @treads_of(lane) is some(treads) { choices.push(Choice { lane, from: here, to, treads }) }
  }

  choices
}

fn Wanderer.may_visit(self, spot: Spot, legs_left: Int) -> Bool {
  errands_left = [Spot.cake, Spot.bath].count(errand => @visits(errand) == 0)
  match spot {
    :doormat => false
    :basket => legs_left == 1
    :cake | :bath => @visits(spot) == 0
    else => legs_left > errands_left + 1
  }
}

fn Wanderer.visits(self, spot: Spot) -> Int { @taken.count(choice => choice.to == spot) }

// Only one track joins any two spots, so a route can be told by naming its spots.
fn Wanderer.has_joined(self, one: Spot, other: Spot) -> Bool {
  @taken.any(
    choice => (choice.from == one and choice.to == other)
      or (choice.from == other and choice.to == one)
  )
}

// Where a lane would cross the walk so far, or none if that would be hard to read.
fn Wanderer.treads_of(edit self, lane: Int) -> List<Tread>? {
  var treads = List<Tread>()
  for under in 0..@taken.size {
    match @meeting(lane, @taken[under].lane) {
      :apart => continue
      :muddle => return none
      :crossing(point) => {
        if is_crowded(point, treads) or @taken.any(it => is_crowded(point, it.treads)) {
          return none
        }

        treads.push(Tread { under, point })
      }
    }
  }

  treads
}

fn is_crowded(point: Point, treads: [Tread]) -> Bool {
  treads.any(tread => tread.point.distance_to(point) < crossing_gap)
}

fn Wanderer.meeting(edit self, one: Int, other: Int) -> Meeting {
  (low, high) = (min(one, other), max(one, other))
  pair = low * @lanes.size + high
  if @meetings[pair] is some(known) { return known }
  meeting = lanes.meeting(@lanes[low], @lanes[high])
  @meetings[pair] = meeting
  meeting
}

// The dog likes what makes a good puzzle: crossing its own tracks, coming back to a spot, and mess.
fn Wanderer.appeal(self, choice: Choice) -> F64 {
  is_errand = choice.to is :cake | :bath
  is_fork = @visits(choice.to) > 0
  is_spill = paws.source_at(choice.to) is not none
  interest = if is_spill and not is_fork { 8 } else if is_errand or is_fork { 4 } else { 1 }
  F64(interest * (1 + 2 * choice.treads.size))
}

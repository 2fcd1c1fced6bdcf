// The pointer, as it draws a stroke on the board.
import ./clues
import ./game
import ./geometry { Point }
import ./stroke { Aim, Lead, aim_at }

// A press that moves less than this is a tap.
const tap_slack = 14.0

data Press { pointer: Int, start: Point, has_moved: Bool = false }

var press: Press? = none

// The part of a track that's drawn but not yet traced.
pub var lead: Lead? = none

fn aim(point: Point) -> Aim { aim_at(game.case, game.attempt, point) }

pub fn put_down(pointer: Int, point: Point) {
  if @press is some(other) and other.pointer != pointer { return }

  // After a rejection, the yarn can be picked up where it stops.
  if game.objection is not none {
    if stroke.spot_at(point) != clues.end_of(game.standing) { return }
    game.rewind(game.standing.size)
  }

  if game.outcome != :unfinished { return }
  if aim(point) is :elsewhere(_) | :nothing { return point_out_the_end() }
  point_out_the_end.stop()
  @press = Press { pointer, start: point }
  follow(point)
}

pub fn move(pointer: Int, point: Point) {
  if edit @press is some(press) and press.pointer == pointer {
    if press.start.distance_to(point) > tap_slack { press.has_moved = true }

    // A tap means what it landed on, however the hand shakes.
    if not press.has_moved { return }
  } else {
    return
  }

  follow(point)
}

fn follow(point: Point) {
  @lead = none
  match aim(point) {
    :onward(spot) => game.go(spot)
    :back => game.undo()
    :along(lead) => @lead = lead
    :here | :elsewhere(_) | :nothing => {}
  }

  // The stroke ends at the basket, so that a slip of the hand can't wipe away the answer.
  if game.outcome != :unfinished { drop() }
}

// A track is traced by a tap on it, or by letting go more than halfway along it.
pub fn lift(pointer: Int) {
  if @press?.pointer != pointer { return }
  is_tap = @press?.has_moved == false
  if @lead is some(lead) and lead.step.from == game.attempt.here() {
    if is_tap or lead.reach > lead.length / 2.0 { game.go(lead.step.to) }
  }

  drop()
}

pub fn drop() {
  @press = none
  @lead = none
}

// While this runs, the board shows where the tracing has to go on from.
pub action point_out_the_end() {
  restart if running

  await sleep(2s)
}

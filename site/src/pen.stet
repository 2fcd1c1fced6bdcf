// The pointer, as it draws a stroke on the board, or an arrow if the pencil is on.
import ./clues
import ./game
import ./geometry { Point }
import ./stroke { Aim, Lead, aim_at }

// A press that moves less than this is a tap.
const tap_slack = 14.0

// A press may be the first finger of a pinch, so it does nothing until it's lifted or dragged.
type Gesture = undecided | drawing | ignored

data Press { pointer: Int, start: Point, gesture: Gesture = :undecided }

var press: Press? = none

// The part of a track that's drawn but not yet traced.
pub var lead: Lead? = none

fn aim(point: Point) -> Aim { aim_at(game.case, game.attempt, point) }

pub fn put_down(pointer: Int, point: Point) {
  if @press is some(other) and other.pointer != pointer { return abandon() }
  @press = Press { pointer, start: point }
}

pub fn move(pointer: Int, point: Point) {
  held = @press else return
  if held.pointer != pointer { return }
  has_strayed = held.start.distance_to(point) > tap_slack

  // A drag does nothing while the pencil is on, even one that began before the key was pressed.
  if game.is_pencil_on and (has_strayed or held.gesture == :drawing) { return abandon() }
  if held.gesture == :undecided and has_strayed { begin(held.start) }
  if @press?.gesture == :drawing { follow(point) }
}

fn settle(gesture: Gesture) {
  if edit @press is some(press) { press.gesture = gesture }
}

fn abandon() {
  @lead = none
  settle(:ignored)
}

// Acts on the point where a tap or a drag came down.
fn begin(point: Point) {
  // After a rejection, the yarn can be picked up where it stops.
  if game.objection is not none and stroke.spot_at(point) == clues.end_of(game.standing) {
    game.drop_after(game.standing.size)
  }

  if game.outcome != :unfinished { return settle(:ignored) }
  if aim(point) is :elsewhere(_) | :nothing {
    point_out_the_end()
    return settle(:ignored)
  }

  point_out_the_end.stop()
  settle(:drawing)
  follow(point)
}

fn follow(point: Point) {
  @lead = none
  match aim(point) {
    :onward(spot) => game.go(spot)
    :back => game.undo()
    :along(lead) => @lead = lead
    :here | :elsewhere(_) | :nothing => {}
  }

  // The stroke ends at the basket, so that a slip of the hand can't wipe away the answer.
  if game.outcome != :unfinished { drop() }
}

// A track is traced by a tap on it, or by letting go more than halfway along it.
pub fn lift(pointer: Int) {
  held = @press else return
  if held.pointer != pointer { return }
  is_tap = held.gesture == :undecided
  if game.is_pencil_on {
    if is_tap and stroke.scuffed_track_at(game.case, held.start) is some(track) { game.mark(track) }
    return drop()
  }

  if is_tap { begin(held.start) }
  if @lead is some(lead) and lead.step.from == game.attempt.here() {
    if is_tap or lead.reach > lead.length / 2.0 { game.go(lead.step.to) }
  }

  drop()
}

pub fn drop() {
  @press = none
  @lead = none
}

// While this runs, the board shows where the tracing has to go on from.
pub action point_out_the_end() {
  restart if running

  await sleep(2s)
}

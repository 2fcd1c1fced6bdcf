// What a tap or a stroke on the board does to the tracing.
import ./clues { Step }
import ./flags { Flag }
import ./game
import ./geometry { Point }
import ./signpost
import ./stroke { Aim, Lead, aim_at }

// The part of a track that a stroke has drawn but not yet traced.
pub var lead: Lead? = none

// The turning that a stroke has followed last, even if it has since strayed off every track.
var followed: Step? = none

// `flag` is the one that showed when the tap came down.
pub fn tap(point: Point, flag: Flag?) {
  pick_up_yarn(point)
  if game.outcome != :unfinished { return }
  aim = stroke.aim_of_tap(game.case, game.attempt, point, flag)
  signpost.note_aim(aim)
  match aim {
    :onward(spot) => game.go(spot)
    :along(lead) => game.go(lead.step.to)
    :back => game.step_back()
    :here | :elsewhere(_) | :nothing => {}
  }
}

pub type StrokeStart = started | missed | already_judged

pub fn start_stroke(point: Point) -> StrokeStart {
  pick_up_yarn(point)
  if game.outcome != :unfinished { return :already_judged }
  aim = aim_at(game.case, game.attempt, point)
  signpost.note_aim(aim)
  if aim.is_miss() { return :missed }
  follow(aim)
  :started
}

pub fn draw_to(point: Point) {
  follow(aim_at(game.case, game.attempt, point, followed: @followed))
}

// Letting go more than halfway along a track traces it.
pub fn finish_stroke() {
  drawn = @lead else return
  if drawn.step.from == game.attempt.here() and drawn.reach > drawn.length / 2.0 {
    game.go(drawn.step.to)
  }
}

// The stretches that it has traced stay traced.
pub fn end_stroke() {
  @lead = none
  @followed = none
}

// After a rejection, the yarn can be picked up where it stops.
fn pick_up_yarn(point: Point) {
  if game.objection is not none and stroke.spot_at(point) == clues.end_of(game.standing) {
    game.drop_after(game.standing.size)
  }
}

fn follow(aim: Aim) {
  @lead = none
  match aim {
    :onward(spot) => game.go(spot)
    :back => game.step_back()
    :along(lead) => {
      @lead = lead
      @followed = lead.step
    }
    :here => @followed = none
    :elsewhere(_) | :nothing => {}
  }
}

// The case that's open, and all that a player can do to it.
import ./attempt { Attempt }
import ./cases
import ./clues { Objection }
import ./rebuttal { rebut }
import ./replay
import ./spots { Spot }

pub var case = cases.generate(:puppy, 1)
pub var attempt = Attempt(@case.mystery)

pub live outcome = @attempt.outcome()
pub live is_solved = @outcome is :solved(_)
pub live objection: Objection? = if @outcome is :rejected(objection) { objection } else { none }
pub live rebuttal = @objection.map(it => rebut(@case, @attempt.route, it))

// The stretches are numbered in the order that they were walked, so they mustn't be offered in it.
pub live choices = @attempt.open_steps().sorted_by(step => step.to.label)

pub fn go(to: Spot) {
  if @outcome != :unfinished or not @attempt.go(to) { return }
  if @is_solved and not Window.matches_media("(prefers-reduced-motion: reduce)") { replay.play() }
}

pub fn rewind(count: Size) {
  replay.stop()
  @attempt.rewind(count)
}

pub fn undo() {
  if not @is_solved and @attempt.route.size > 0 { rewind(@attempt.route.size - 1) }
}

// Goes back to just before the step that a clue contradicts, or out of the basket if there's none.
pub fn retreat() {
  at = @objection?.at else return
  rewind(min(at, @attempt.route.size - 1))
}

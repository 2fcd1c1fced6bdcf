// The hint that a player has asked for.
import ./attempt { Hint }
import ./clues { Step }
import ./game
import ./spots { Spot }
import ./words

// The spot that a hint points at: the one to go on to, or the one to go back to.
pub fn spot_of(hint: Hint) -> Spot {
  match hint {
    :onward(step, _) => step.to
    :astray(keep, _) => clues.end_of(game.attempt.route[..keep])
  }
}

// Why a turning is crossed out, if it is.
pub fn words_against(step: Step) -> Text? {
  some(:onward(_, crossed_out)) = game.hint else return none
  turning = try crossed_out.first_where(it => it.step == step)
  words.why_not(game.case.mystery.evidence, turning.reason)
}

pub view HintNote() {
  <div role="status">
    if game.hint is some(hint) {
      <div class="hint">
        match hint {
          :onward(_, _) => <p>
            "So far, so good. The scent leads on to the {spot_of(hint).label}."
          </p>
          :astray(keep, reason) => {
            <p>"You lost the scent at the {spot_of(hint).label}, on step {keep + 1}."</p>
            <p>{words.why_not(game.case.mystery.evidence, reason)}</p>
            <button class="small" on.click={game.drop_after(keep)}>"Go back there"</button>
          }
        }
      </div>
    }
  </div>
}

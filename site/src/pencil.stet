// The pencil: its tap on the board, its switch, and its list of the tracks that can take an arrow.
import icons { Icon }
import ./arrows { Ends }
import ./game
import ./geometry { Point }
import ./stroke

pub fn tap(point: Point) {
  if stroke.scuffed_track_at(game.case, point) is some(track) { game.mark(track) }
}

pub view Pencil() {
  <div class="pencil">
    <div class="switch">
      <label>
        <input
          type="checkbox"
          role="switch"
          aria-keyshortcuts="A"
          checked={game.is_pencil_on}
          on.change={game.switch_pencil()}
        />
        <Icon name={icons.pencil}/>"Pencil"
      </label>
      <small>
        if game.is_pencil_on { "Tap a scuff" } else { "Note guesses" }
      </small>
      <kbd class="wide-only">"A"</kbd>
    </div>
    if game.is_pencil_on {
      <ul class="guesses" aria-label="Scuffed tracks">
        for index, track in game.scuffed_tracks key index {
          <li><Guess track={track}/></li>
        }
      </ul>
    }
  </div>
}

view Guess(track: Ends) {
  live name = "{track.first.label} and {track.second.label}"
  live tip = game.arrow_tip(track)
  live state = if @tip is some(tip) { "toward the {tip.label}" } else { "no arrow" }

  <button
    class="ghost small"
    aria-label="{@name}: {if @tip is none { "" } else { "arrow " }}{@state}"
    on.click={game.mark(track)}
  >
    <span>{@name}</span>
    <small class.drawn={@tip is not none}>{@state}</small>
  </button>
}

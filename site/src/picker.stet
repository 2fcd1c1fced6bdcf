// The controls that choose a case, and the bones that have been earned.
import icons { Icon }
import ./casebook
import ./game
import ./levels { Level }

pub view Picker() {
  <nav aria-label="Cases">
    <div class="segmented" role="group" aria-label="Level">
      for level in Level.all {
        <button
          aria-pressed={level == game.id.level}
          data-tip="{level.stretches} stretches"
          on.click={if level != game.id.level { game.open(game.book.first_unsolved(level)) }}
        >
          {level.name}
        </button>
      }
    </div>
    <div class="stepper">
      <button
        class="icon ghost"
        aria-label="Previous case"
        disabled={game.id.plus(-1) is none}
        on.click={game.turn_page(-1)}
      >
        <Icon name={icons.chevron_left}/>
      </button>
      <span class="case-number">"Case {game.id.number}"</span>
      <button
        class="icon ghost"
        aria-label="Following case"
        disabled={game.id.plus(1) is none}
        on.click={game.turn_page(1)}
      >
        <Icon name={icons.chevron_right}/>
      </button>
    </div>
    <span
      class="total"
      role="img"
      tabindex="0"
      aria-label="{game.book.bones().with_noun("bone", "bones")} in all"
      data-tip="Bones earned"
    >
      <Icon name={icons.bone}/>"{game.book.bones()}"
    </span>
  </nav>
}

// What the open case has earned, or can still earn.
pub view Prize() {
  live is_earned = game.notes.bones > 0
  live count = if @is_earned { game.notes.bones } else { casebook.bones_for(game.notes.slips) }
  live label = @count.with_noun("bone", "bones") + (if @is_earned { " earned" } else { " to earn" })

  <span
    class="prize"
    class.earned={@is_earned}
    role="img"
    tabindex="0"
    aria-label={@label}
    data-tip="{@label}. Hints and rejected routes cost bones."
  >
    for place in 1..=3 {
      <span class.lost={place > @count}><Icon name={icons.bone}/></span>
    }
  </span>
}

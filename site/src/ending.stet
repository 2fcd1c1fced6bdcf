// The notebook's last page: the diary of the afternoon, and then the verdict.
import icons { Icon }
import ./game
import ./mystery { Verdict }
import ./replay
import ./story

pub view Ending(verdict: Verdict) {
  live name = game.case.dog.label

  <div role="status">
    if replay.is_playing {
      <p class="kicker">"It all fits"</p>
      <h3>"What {@name} did"</h3>
    } else {
      <p class="kicker">"Case closed"</p>
      <h3>{story.headline(verdict)}</h3>
      <p class="summing-up">{story.summing_up(verdict, game.attempt.route, @name)}</p>
      if game.case.mystery.solutions.size > 1 {
        <p class="aside">
          "Yours isn't the only route that fits, but they all agree about the cake."
        </p>
      }
    }
  </div>
  <Diary/>
  <div class="buttons">
    if replay.is_playing {
      <button on.click={replay.stop()}>
        <Icon name={icons.skip_forward}/>"Skip to the verdict"
      </button>
    } else {
      <button on.click={if is_single(event) { replay.play() }}>
        <Icon name={icons.play}/>"Replay"
      </button>
      <button
        class="primary"
        disabled={game.id.plus(1) is none}
        on.click={if is_single(event) { open_next() }}
      >
        "Next case"<Icon name={icons.arrow_right}/>
      </button>
    }
  </div>
}

// These buttons take the place of Skip, so the second half of a double click on that lands on them.
fn is_single(click: PointerEvent) -> Bool { click.click_count < 2 }

// On a phone the button is far below the board, which has to come back into view.
fn open_next() {
  game.turn_page(1)
  Window.scroll_into_view("frame")
}

view Diary() {
  live entries = story.diary(game.attempt.route)

  <ol class="diary" tabindex="0" aria-label="Diary" follow={replay.arrivals}>
    for index, entry in @entries if index < replay.arrivals key index {
      <li class.crucial={entry.spot is :cake | :bath}><time>{entry.time}</time>" {entry.words}"</li>
    }
  </ol>
}

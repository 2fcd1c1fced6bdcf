// The panel beside the board, which says how things stand and what can be done next.
import icons { Icon }
import ./arrows
import ./clues { Step }
import ./ending { Ending }
import ./game
import ./hint { HintNote }
import ./pencil { Pencil }
import ./picker { Prize }
import ./scrolling
import ./spotlight { CloseUp }
import ./spots
import ./tracks { Swatch }
import ./words

pub view Notebook() {
  <section class="notebook" class.closed={game.is_solved} aria-label="Notebook">
    <div class="title">
      <h2>"{game.case.dog.label}'s afternoon"</h2>
      <Prize/>
    </div>
    <Progress/>
    <Tools/>
    if game.has_pencil { <Pencil/> }
    <div class="entry" tabindex="-1">
      match game.outcome {
        :unfinished => <Turning/>
        :rejected(_) => <Rejection/>
        :solved(verdict) => <Ending verdict={verdict}/>
      }
    </div>
  </section>
}

view Progress() {
  live traced = game.standing.size
  live total = game.case.curves.size

  <label class="progress">
    <span>"{@traced} of {@total} stretches traced"</span>
    <progress value={@traced} max={@total}></progress>
  </label>
}

view Turning() {
  live prints = clues.last_prints(game.case.mystery.evidence, game.attempt.route)

  <div aria-live="polite">
    if game.attempt.route.is_empty() {
      <h3>"Start on the doormat"</h3>
      <p>
        "{game.case.dog.label} was alone all afternoon, and now looks very innocent. But the cake is on the floor."
      </p>
      <p>
        "Drag along the prints in one stroke. Use every stretch of track once, let the clues choose each turning, and finish at the basket."
      </p>
    } else {
      <h3>"At the {game.attempt.here().label}"</h3>
      <p class="arrival">
        <Swatch prints={@prints}/><span>"Arrived with " <b>{@prints.label()}</b> " prints"</span>
      </p>
    }
  </div>
  <ol class="choices">
    for index, step in game.choices key step.stretch {
      <li><Choice step={step} number={index + 1}/></li>
    }
  </ol>
  <HintNote/>
  if not game.attempt.route.is_empty() { <Trail/> }
}

// The spots so far. Each goes back to when the dog was there.
view Trail() {
  live places = [spots.start] + game.attempt.route.map(step => step.to)

  <ol class="trail wide-only" aria-label="Your route so far">
    for count, spot in @places key count {
      <li>
        <button
          class="link"
          aria-label="Back to the {spot.label}, after {count.with_noun("step", "steps")}"
          on.click={game.drop_after(count)}
        >
          {spot.label}
        </button>
      </li>
    }
  </ol>
}

view Choice(step: Step, number: Int) {
  live reason = hint.words_against(step)

  evidence = game.case.mystery.evidence
  stretch = evidence.stretches.get(step.stretch) else return

  <button
    class.crossed-out={@reason is not none}
    aria-label="To the {step.to.label}"
    aria-describedby={
      if @reason is none {
        "ahead-{step.stretch}"
      } else {
        "why-not-{step.stretch} ahead-{step.stretch}"
      }
    }
    aria-keyshortcuts="{number}"
    on.click={game.go(step.to)}
    // The reasons can push a wrong turning under a resting pointer. The board mustn't pick that one
    // out as if it were the answer, so it waits for the pointer to move.
    on.pointerenter={if not event.touch and @reason is none { game.consider(step) }}
    on.pointermove={if not event.touch and @reason is not none { game.consider(step) }}
    on.pointerleave={game.consider(none)}
    on.focus={game.consider(step)}
    on.blur={game.consider(none)}
  >
    <Swatch
      prints={stretch.prints}
      is_scuffed={stretch.is_scuffed}
      is_backward={not stretch.is_scuffed and stretch.from != step.from}
    />
    <span>
      <span class="way">"To the {step.to.label}"</span>
      <small id="ahead-{step.stretch}">
        {words.prints_ahead(stretch, step)}
        if stretch.is_scuffed and game.arrow_tip(arrows.ends_of(stretch)) is some(tip) {
          ", your arrow points {if tip == step.to { "there" } else { "back" }}"
        }
        <span class="sr-only">". {words.crossings_of(evidence, step.stretch)}"</span>
      </small>
    </span>
    <kbd class="wide-only">"{number}"</kbd>
    if @reason is some(reason) {
      <span class="reason" id="why-not-{step.stretch}">{reason}</span>
    }
  </button>
}

view Rejection() {
  task come_into_view {
    restart on game.id, game.attempt.route

    scrolling.bring_into_view("rejection")
  }

  rebuttal = game.rebuttal else return
  at = game.objection?.at else return
  kept = game.attempt.right_steps()

  <div class="rejection" id="rejection">
    <div role="alert">
      if at < game.attempt.route.size {
        <p class="kicker">"The first problem is at step {at + 1}"</p>
      }
      <h3>{rebuttal.title}</h3>
      <p>{rebuttal.detail}</p>

      // The yarn stops at the step that's blamed, so a wrong turning that it still covers is news.
      if game.standing.get(kept) is some(turning) {
        <p>
          "No route can be finished after step {kept + 1}, from the {turning.from.label} to the {turning.to.label}."
        </p>
      }
    </div>
    <button class="primary" on.click={try_again(kept)}>
      "Try again from the {clues.end_of(game.attempt.route[..kept]).label}"
    </button>
    <CloseUp focus={rebuttal.focus}/>
  </div>
}

// Showing the rejection may have scrolled the board away.
fn try_again(kept: Size) {
  game.drop_after(kept)
  scrolling.bring_into_view("frame")
}

// These come before everything that changes its height, so that Undo stays under a finger.
view Tools() {
  live is_blank = game.attempt.route.is_empty()

  <div class="tools">
    <div class="offer" aria-live="polite">
      if game.can_put_back {
        <button
          data-tip="Restore the steps that were just dropped"
          data-tip-keys="P"
          on.click={game.put_back()}
        >
          <Icon name={icons.redo_2}/>"Put it back"
        </button>
      }
    </div>
    <button
      disabled={@is_blank or game.is_solved}
      data-tip="Take back a step"
      data-tip-keys="Backspace"
      on.click={game.undo()}
    >
      <Icon name={icons.undo_2}/>"Undo"
    </button>
    <button disabled={@is_blank} on.click={game.drop_after(0)}>
      <Icon name={icons.rotate_ccw}/>"Start over"
    </button>
    <button
      disabled={not game.can_have_hint}
      data-tip="Hints cost bones"
      data-tip-keys="H"
      on.click={game.ask_for_hint()}
    >
      <Icon name={icons.lightbulb}/>"Hint"
    </button>
  </div>
}

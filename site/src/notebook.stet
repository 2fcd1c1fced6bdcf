// The panel beside the board, which says how things stand and what can be done next.
import icons { Icon }
import ./board { CloseUp }
import ./clues { Step }
import ./ending { Ending }
import ./game
import ./hint { HintNote }
import ./picker { Prize }
import ./tracks { Swatch }
import ./words

pub view Notebook() {
  <section class="notebook" aria-label="Notebook">
    <div class="title">
      <h2>"{game.case.dog.label}'s afternoon"</h2>
      <Prize/>
    </div>
    <Progress/>
    <div class="entry" tabindex="-1">
      match game.outcome {
        :unfinished => <Turning/>
        :rejected(_) => <Rejection/>
        :solved(verdict) => <Ending verdict={verdict}/>
      }
    </div>
    <Tools/>
  </section>
}

view Progress() {
  live traced = game.attempt.route.size
  live total = game.case.curves.size

  <label class="progress">
    <span>"{@traced} of {@total} stretches traced"</span>
    <progress value={@traced} max={@total}></progress>
  </label>
}

view Turning() {
  live prints = clues.last_prints(game.case.mystery.evidence, game.attempt.route)

  <div aria-live="polite">
    if game.attempt.route.is_empty() {
      <h3>"Start on the doormat"</h3>
      <p>"Drag along the prints in one stroke, over every track once, and finish at the basket."</p>
    } else {
      <h3>"At the {game.attempt.here().label}"</h3>
      <p class="arrival">
        <Swatch prints={@prints}/><span>"Arrived with " <b>{@prints.label()}</b> " prints"</span>
      </p>
    }
  </div>
  <ol class="choices">
    for step in game.choices key step.stretch { <li><Choice step={step}/></li> }
  </ol>
  <HintNote/>
}

view Choice(step: Step) {
  evidence = game.case.mystery.evidence
  stretch = evidence.stretches.get(step.stretch) else return

  <button
    aria-label="To the {step.to.label}"
    aria-describedby="ahead-{step.stretch}"
    on.click={game.go(step.to)}
  >
    <Swatch
      prints={stretch.prints}
      is_scuffed={stretch.is_scuffed}
      is_backward={not stretch.is_scuffed and stretch.from != step.from}
    />
    <span>
      "To the {step.to.label}"
      <small id="ahead-{step.stretch}">
        {words.prints_ahead(stretch, step)}
        <span class="sr-only">". {words.crossings_of(evidence, step.stretch)}"</span>
      </small>
    </span>
  </button>
}

view Rejection() {
  rebuttal = game.rebuttal else return
  at = game.objection?.at else return

  <div role="alert">
    if at < game.attempt.route.size {
      <p class="kicker">"The first problem is at step {at + 1}"</p>
    }
    <h3>{rebuttal.title}</h3>
    <p>{rebuttal.detail}</p>
  </div>
  <CloseUp focus={rebuttal.focus}/>
  <button class="primary" on.click={game.retreat()}>"Go back and try again"</button>
}

view Tools() {
  live is_blank = game.attempt.route.is_empty()

  <div class="tools">
    <button disabled={@is_blank or game.is_solved} on.click={game.undo()}>
      <Icon name={icons.undo_2}/>"Undo"
    </button>
    <button disabled={@is_blank} on.click={game.rewind(0)}>
      <Icon name={icons.rotate_ccw}/>"Start over"
    </button>
    <button disabled={not game.can_have_hint} on.click={game.ask_for_hint()}>
      <Icon name={icons.lightbulb}/>"Hint"
    </button>
  </div>
}

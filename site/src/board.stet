// The picture that the game is played on.
import ./clues { Step }
import ./dog { RunningDog, SleepingDog }
import ./floor_plan { height, position, spot_radius, width }
import ./game
import ./geometry { Point }
import ./hint
import ./mystery
import ./pen
import ./props { Prop }
import ./rebuttal { Rebuttal }
import ./replay
import ./scenery { Ground, GroundPatterns, Scenery }
import ./spots { Spot }
import ./timeline { Frame }
import ./tracks { PrintShapes, Track, Yarn, coordinates, path_of }

pub view Board() {
  <svg
    class="board"
    class.open={game.outcome == :unfinished}
    viewBox="0 0 {width} {height}"
    role="img"
    aria-label="The house and the yard"
    on.pointerdown={if event.button == 0 { pen.put_down(event.id, point_of(event)) }}
    on.pointermove={pen.move(event.id, point_of(event))}
    on.pointerup={pen.lift(event.id)}
    on.pointercancel={pen.drop()}
  >
    <defs><GroundPatterns/><PrintShapes/></defs>
    <Ground/>
    if replay.frame is some(frame) { <TracksSoFar frame={frame}/> } else { <Tracks/> }
    <Scenery/>
    if game.outcome == :unfinished {
      <circle class="here" r={spot_radius + 15.0} transform={translation_to(game.attempt.here())}/>
    }
    <Places/>
    if replay.frame is some(frame) { <Runner frame={frame}/> }
    if game.hint is some(given) {
      <Flag spot={hint.spot_of(given)} words={if given is :onward(_) { "This way" } else { "Look again" }}/>
    } else if game.attempt.route.is_empty() and pen.lead is none {
      <Flag spot={spots.start} words="Start here"/>
    } else if pen.point_out_the_end.running {
      <Flag spot={game.attempt.here()} words="Go on from here"/>
    }
    if game.rebuttal is some(rebuttal) { <Spotlight rebuttal={rebuttal}/> }
  </svg>
}

// An event gives pixels on the screen, and the board may be drawn at any size.
fn point_of(event: PointerEvent) -> Point { Point(event.x, event.y) * (width / event.width) }

fn translation_to(spot: Spot) -> Text { "translate({coordinates(position(spot))})" }

// The stretches are in the order that they were walked, so each is painted over the earlier ones.
view Tracks() {
  // A rejected tracing is marked only as far as the clues allow.
  live marked = game.attempt.route[..(game.objection?.at else game.attempt.route.size)].list()

  <g class="tracks">
    for index, stretch in game.case.mystery.evidence.stretches key index {
      curve = game.case.curves[index]
      is_traced = clues.has_walked(@marked, index)

      // The latest stretch stays bright, since its prints say what the paws carry.
      is_latest = @marked.last()?.stretch == index
      <Track
        stretch={stretch}
        curve={curve}
        is_faded={is_traced and not is_latest and not game.is_solved}
      >
        if is_traced and not game.is_solved {
          <Yarn curve={curve}/>
        } else if pen.lead is some(lead) and lead.step.stretch == index {
          <g class="lead"><Yarn curve={game.case.curve_of(lead.step)} reach={lead.reach}/></g>
        } else if game.considered?.stretch == index {
          <path class="considered" d={path_of(curve)}/>
        }
      </Track>
    }
  </g>
}

// A replay lays the tracks down again, in the order that the player traced them.
view TracksSoFar(frame: Frame) {
  <g class="tracks">
    for at, step in game.attempt.route if at <= frame.at key at {
      <LaidTrack step={step} reach={if at < frame.at { F64.infinity() } else { frame.reach }}/>
    }
  </g>
}

view LaidTrack(step: Step, reach: F64) {
  live curve = game.case.curve_of(step)

  <Track
    stretch={game.case.mystery.evidence.stretches[step.stretch]}
    curve={@curve}
    reach={reach}
  ></Track>
}

view Runner(frame: Frame) {
  step = game.attempt.route.get(frame.at) else return
  pose = game.case.curve_of(step).pose_at(frame.reach)

  <g
    class="runner"
    transform="translate({coordinates(pose.point)}) rotate({pose.heading.degrees().to_fixed(0)})"
  >
    <RunningDog is_running={frame.is_running}/>
  </g>
}

view Places() {
  // In a replay, each thing stays as it was until the dog gets there.
  live walked = if replay.is_playing {
    game.attempt.route[..replay.arrivals].list()
  } else {
    game.case.mystery.real_walk
  }

  for spot in Spot.all {
    <Place spot={spot} is_disturbed={mystery.visits(@walked, spot) > 0}/>
  }
}

view Place(spot: Spot, is_disturbed: Bool) {
  <g class="spot {spot.name}" transform={translation_to(spot)}>
    <Prop spot={spot} is_disturbed={is_disturbed}/>
    if spot == :basket {
      if not replay.is_playing { <SleepingDog is_found_out={game.is_solved}/> }
    } else {
      <text y="41">{spot.label}</text>
    }
  </g>
}

view Flag(spot: Spot, words: Str) {
  half_width = 14 + 4 * words.size

  <g class="flag" transform={translation_to(spot)}>
    <path d="M-9-54l9 11l9-11"/>
    <rect x={-half_width} y="-80" width={2 * half_width} height="28" rx="14"/>
    <text y="-60">{words}</text>
  </g>
}

// Darkens all of the board but the tracks that a clue is about, and rings the clue itself.
view Spotlight(rebuttal: Rebuttal) {
  live focus = rebuttal.focus

  <mask id="spotlight">
    <rect width={width} height={height} fill="white"/>
    for stretch in rebuttal.stretches {
      curve = game.case.curves.get(stretch) else continue
      <path class="lit" d={path_of(curve)}/>
      for side, end in [curve.pose_at(0.0).point, curve.pose_at(curve.length).point] key side {
        <circle cx={end.x} cy={end.y} r={spot_radius + 12.0} fill="black"/>
      }
    }
    <circle cx={@focus.x} cy={@focus.y} r="72" fill="black"/>
  </mask>
  <rect class="shade" width={width} height={height} mask="url(#spotlight)"/>
  <circle class="clue" cx={@focus.x} cy={@focus.y} r="72"/>
}

// The clue itself, magnified, with no yarn in the way.
pub view CloseUp(focus: Point) {
  <svg class="close-up" viewBox="{focus.x - 105.0} {focus.y - 80.0} 210 160" aria-hidden="true">
    <Ground/>
    for index, stretch in game.case.mystery.evidence.stretches key index {
      <Track stretch={stretch} curve={game.case.curves[index]}></Track>
    }
    <Scenery/>
    <Places/>
    <circle class="clue" cx={focus.x} cy={focus.y} r="72"/>
  </svg>
}

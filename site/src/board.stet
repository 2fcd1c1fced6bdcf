// The picture that the game is played on.
import ./arrows { Ends }
import ./clues
import ./floor_plan { position }
import ./game
import ./gestures
import ./arrow_places
import ./pen
import ./places { Here, Places }
import ./replay
import ./runner { Runner, TracksSoFar }
import ./scenery { Ground, GroundPatterns, Scenery }
import ./screen
import ./signpost { Signpost }
import ./spotlight { Spotlight }
import ./stroke { spot_reach }
import ./tracks { PrintShapes, Track, Yarn, coordinates, path_of, placement_of }

pub view Board() {
  <svg
    class="board"
    class.open={game.outcome == :unfinished}
    viewBox={screen.view_box}
    role="img"
    aria-label="The house and the yard"
    on.pointerdown={if event.button == 0 { gestures.put_down(event) }}
    on.pointermove={gestures.move(event)}
    on.pointerup={gestures.lift(event)}
    on.pointercancel={gestures.end_press()}
  >
    <defs><GroundPatterns/><PrintShapes/></defs>
    <g transform={screen.turn}>
      <Ground/>
      if replay.frame is some(frame) { <TracksSoFar frame={frame}/> } else { <Tracks/> }
      <Scenery/>
      if game.outcome == :unfinished { <Here/> }
      <Places/>
      if not game.is_solved { <Arrows/> }
      if replay.frame is some(frame) { <Runner frame={frame}/> }
      <Signpost/>
      if game.rebuttal is some(rebuttal) {
        <Spotlight rebuttal={rebuttal}/>
        <YarnEnd/>
      }
    </g>
  </svg>
}

// A finger on a rejected board scrolls the page, except here, where it picks up the yarn.
view YarnEnd() {
  end = position(clues.end_of(game.standing))

  <circle class="yarn-end" cx={end.x} cy={end.y} r={spot_reach}/>
}

// The stretches are in the order that they were walked, so each is painted over the earlier ones.
view Tracks() {
  <g class="tracks">
    for index, stretch in game.case.mystery.evidence.stretches key index {
      curve = game.case.curves[index]
      is_traced = clues.has_walked(game.standing, index)

      // The latest stretch stays bright, since its prints say what the paws carry.
      is_latest = game.standing.last()?.stretch == index
      <Track
        stretch={stretch}
        curve={curve}
        is_faded={is_traced and not is_latest and not game.is_solved}
      >
        if is_traced and not game.is_solved {
          <Yarn curve={curve}/>
        } else if pen.lead is some(lead) and lead.step.stretch == index {
          <g class="lead"><Yarn curve={game.case.curve_of(lead.step)} reach={lead.reach}/></g>
        } else if game.considered?.stretch == index {
          <path class="considered" d={path_of(curve)}/>
        }
      </Track>
    }
  </g>
}

view Arrows() {
  for index, track in game.scuffed_tracks key index {
    if game.arrow_tip(track) is some(tip) {
      <Arrow track={track} is_backward={tip == track.first}/>
    }
  }
}

view Arrow(track: Ends, is_backward: Bool) {
  live place = arrow_places.place_for(game.case, track)

  <path
    class="arrow"
    d="M{arrow_places.outline.map(coordinates).join("L")}z"
    transform="{placement_of(@place.pose)} scale({if is_backward { -@place.scale } else { @place.scale }})"
  />
}

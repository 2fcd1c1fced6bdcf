// The picture that the game is played on.
import ./clues
import ./dog { SleepingDog }
import ./floor_plan { height, position, spot_radius, width }
import ./game
import ./mystery
import ./props { Prop }
import ./scenery { GroundPatterns, Scenery }
import ./spots { Spot }
import ./tracks { PrintShapes, Track, Yarn, coordinates }

pub view Board() {
  <svg class="board" viewBox="0 0 {width} {height}" role="img" aria-label="The house and the yard">
    <defs><GroundPatterns/><PrintShapes/></defs>
    <Scenery/>
    <Tracks/>
    <circle class="here" r={spot_radius + 15.0} transform={translation_to(game.attempt.here())}/>
    for spot in Spot.all {
      <Place spot={spot} is_disturbed={mystery.visits(game.case.mystery.real_walk, spot) > 0}/>
    }
  </svg>
}

fn translation_to(spot: Spot) -> Text { "translate({coordinates(position(spot))})" }

// The stretches are in the order that they were walked, so each is painted over the earlier ones.
view Tracks() {
  <g class="tracks">
    for index, stretch in game.case.mystery.evidence.stretches key index {
      curve = game.case.curves[index]
      is_traced = clues.has_walked(game.attempt.route, index)

      // The latest stretch stays bright, since its prints say what the paws carry.
      is_latest = game.attempt.route.last()?.stretch == index
      <Track stretch={stretch} curve={curve} is_faded={is_traced and not is_latest}>
        if is_traced { <Yarn curve={curve}/> }
      </Track>
    }
  </g>
}

view Place(spot: Spot, is_disturbed: Bool) {
  <g class="spot" transform={translation_to(spot)}>
    <Prop spot={spot} is_disturbed={is_disturbed}/>
    if spot == :basket {
      <SleepingDog is_found_out={game.is_solved}/>
    } else {
      <text y="41">{spot.label}</text>
    }
  </g>
}

// The spots on the board, and the ring round the one that the tracing has reached.
import ./dog { SleepingDog }
import ./floor_plan { position, spot_radius }
import ./game
import ./mystery
import ./props { Prop }
import ./replay
import ./screen
import ./spots { Spot }
import ./tracks { coordinates }

fn standing_on(spot: Spot) -> Text { "translate({coordinates(position(spot))}){screen.unturn}" }

pub view Places() {
  // In a replay, each thing stays as it was until the dog gets there.
  live walked = if replay.is_playing {
    game.attempt.route[..replay.arrivals].list()
  } else {
    game.case.mystery.real_walk
  }

  for spot in Spot.all {
    <Place spot={spot} is_disturbed={mystery.visits(@walked, spot) > 0}/>
  }
}

view Place(spot: Spot, is_disturbed: Bool) {
  <g class="spot {spot.name}" transform={standing_on(spot)}>
    <Prop spot={spot} is_disturbed={is_disturbed}/>
    if spot == :basket {
      if not replay.is_playing { <SleepingDog is_found_out={game.is_solved}/> }
    } else {
      <text y="41">{spot.label}</text>
    }
  </g>
}

pub view Here() {
  <circle class="here" r={spot_radius + 15.0} transform={standing_on(game.attempt.here())}/>
}

// The spots on the board, and the markers that stand on them.
import ./dog { SleepingDog }
import ./flags { Shape }
import ./floor_plan { height, position, spot_radius, width }
import ./game
import ./mystery
import ./pen
import ./props { Prop }
import ./replay
import ./screen
import ./spots { Spot }
import ./tracks { coordinates }

fn standing_on(spot: Spot) -> Text { "translate({coordinates(position(spot))}){screen.unturn}" }

pub view Places() {
  // In a replay, each thing stays as it was until the dog gets there.
  live walked = if replay.is_playing {
    game.attempt.route[..replay.arrivals].list()
  } else {
    game.case.mystery.real_walk
  }

  for spot in Spot.all {
    <Place spot={spot} is_disturbed={mystery.visits(@walked, spot) > 0}/>
  }
}

view Place(spot: Spot, is_disturbed: Bool) {
  <g class="spot {spot.name}" transform={standing_on(spot)}>
    <Prop spot={spot} is_disturbed={is_disturbed}/>
    if spot == :basket {
      if not replay.is_playing { <SleepingDog is_found_out={game.is_solved}/> }
    } else {
      <text y="41">{spot.label}</text>
    }
  </g>
}

// Rings the spot that the tracing has reached.
pub view Here() {
  <circle class="here" r={spot_radius + 15.0} transform={standing_on(game.attempt.here())}/>
}

pub view Signpost() {
  flag = pen.flag else return
  Shape { origin, box, rounding, tail } = flag.shape()
  size = box.high - box.low

  <g class="flag" transform="translate({coordinates(origin)}){screen.unturn}">
    <path d="M{tail.map(coordinates).join("L")}"/>
    <rect x={box.low.x} y={box.low.y} width={size.x} height={size.y} rx={rounding}/>
    if flag.sign == :start_here {
      <text x="2" y="-3">"Start " <tspan x="0" y="13">"here"</tspan></text>
    } else {
      <text y="-60">{flag.sign.words}</text>
    }
  </g>
}

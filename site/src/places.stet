// The spots on the board, and the markers that stand on them.
import ./dog { SleepingDog }
import ./floor_plan { height, position, spot_radius, width }
import ./game
import ./hint
import ./mystery
import ./pen
import ./props { Prop }
import ./replay
import ./screen
import ./spots { Spot }
import ./tracks { coordinates }

fn standing_on(spot: Spot) -> Text { "translate({coordinates(position(spot))}){screen.unturn}" }

pub view Places() {
  // In a replay, each thing stays as it was until the dog gets there.
  live walked = if replay.is_playing {
    game.attempt.route[..replay.arrivals].list()
  } else {
    game.case.mystery.real_walk
  }

  for spot in Spot.all {
    <Place spot={spot} is_disturbed={mystery.visits(@walked, spot) > 0}/>
  }
}

view Place(spot: Spot, is_disturbed: Bool) {
  <g class="spot {spot.name}" transform={standing_on(spot)}>
    <Prop spot={spot} is_disturbed={is_disturbed}/>
    if spot == :basket {
      if not replay.is_playing { <SleepingDog is_found_out={game.is_solved}/> }
    } else {
      <text y="41">{spot.label}</text>
    }
  </g>
}

// Rings the spot that the tracing has reached.
pub view Here() {
  <circle class="here" r={spot_radius + 15.0} transform={standing_on(game.attempt.here())}/>
}

// Says where to look, when that needs saying.
pub view Signpost() {
  if game.hint is some(given) {
    <Flag
      spot={hint.spot_of(given)}
      words={if given is :onward(_, _) { "This way" } else { "Look again" }}
    />
  } else if game.attempt.route.is_empty() and pen.lead is none {
    <StartFlag/>
  } else if pen.point_out_the_end.running {
    <Flag spot={game.attempt.here()} words="Go on from here"/>
  }
}

view Flag(spot: Spot, words: Str) {
  half_width = 14 + 4 * words.size

  <g class="flag" transform={standing_on(spot)}>
    <path d="M-9-54l9 11l9-11"/>
    <rect x={-half_width} y="-80" width={2 * half_width} height="28" rx="14"/>
    <text y="-60">{words}</text>
  </g>
}

// This one stays for as long as a player studies the board, so it's tucked into the corner by the
// front door, where no track can run.
view StartFlag() {
  <g class="flag" transform="translate(44 316)">
    <path d="M-6 10L20 36L17 4"/>
    <g transform={screen.unturn}>
      <rect x="-27" y="-21" width="54" height="42" rx="12"/>
      <text x="2" y="-3">"Start " <tspan x="0" y="13">"here"</tspan></text>
    </g>
  </g>
}

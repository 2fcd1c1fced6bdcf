// Chooses the board's one flag, which says where to look when that needs saying, and draws it.
import ./flags { Flag, Shape, Sign }
import ./game
import ./hint
import ./pen
import ./screen
import ./spots { Spot }
import ./stroke { Aim }
import ./tracks { coordinates }

pub live flag: Flag? = if game.hint is some(given) {
  flag_at(hint.spot_of(given), if given is :onward(_, _) { :this_way } else { :look_again })
} else if game.attempt.route.is_empty() and pen.lead is none {
  flag_at(spots.start, :start_here)
} else if point_out_the_end.running {
  flag_at(game.attempt.here(), :go_on)
} else {
  none
}

fn flag_at(spot: Spot, sign: Sign) -> Flag { Flag { sign, spot, is_turned: screen.is_turned } }

// After a tap or a drag that misses, the board shows for a while where the tracing has to go on
// from.
pub fn note_aim(aim: Aim) {
  if aim.is_miss() { point_out_the_end() } else { point_out_the_end.stop() }
}

action point_out_the_end() {
  restart if running

  await sleep(2s)
}

pub view Signpost() {
  shown = @flag else return
  Shape { origin, box, rounding, tail, lines } = shown.shape()
  size = box.high - box.low

  <g class="flag" transform="translate({coordinates(origin)}){screen.unturn}">
    <path d="M{tail.map(coordinates).join("L")}"/>
    <rect x={box.low.x} y={box.low.y} width={size.x} height={size.y} rx={rounding}/>
    <text>
      for index, line in lines key index {
        <tspan x={line.at.x} y={line.at.y}>{line.words}</tspan>
      }
    </text>
  </g>
}

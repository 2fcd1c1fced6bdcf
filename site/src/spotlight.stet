// Shows the clue that a rejected route contradicts.
import ./floor_plan { height, spot_radius, width }
import ./game
import ./geometry { Point }
import ./places { Places }
import ./rebuttal { Rebuttal }
import ./scenery { Ground, Scenery }
import ./screen
import ./tracks { Track, path_of }

// Darkens all of the board but the tracks that a clue is about, and rings the clue itself.
pub view Spotlight(rebuttal: Rebuttal) {
  live focus = rebuttal.focus

  <mask id="spotlight">
    <rect width={width} height={height} fill="white"/>
    for stretch in rebuttal.stretches {
      curve = game.case.curves.get(stretch) else continue
      <path class="lit" d={path_of(curve)}/>
      for side, end in [curve.pose_at(0.0).point, curve.pose_at(curve.length).point] key side {
        <circle cx={end.x} cy={end.y} r={spot_radius + 12.0} fill="black"/>
      }
    }
    <circle cx={@focus.x} cy={@focus.y} r="72" fill="black"/>
  </mask>
  <rect class="shade" width={width} height={height} mask="url(#spotlight)"/>
  <circle class="clue" cx={@focus.x} cy={@focus.y} r="72"/>
}

// The clue itself, magnified, with no yarn in the way.
pub view CloseUp(focus: Point) {
  live corner = screen.shown_at(focus) - Point(105.0, 80.0)

  <svg class="close-up" viewBox="{@corner.x} {@corner.y} 210 160" aria-hidden="true">
    <g transform={screen.turn}>
      <Ground/>
      for index, stretch in game.case.mystery.evidence.stretches key index {
        <Track stretch={stretch} curve={game.case.curves[index]}></Track>
      }
      <Scenery/>
      <Places/>
      <circle class="clue" cx={focus.x} cy={focus.y} r="72"/>
    </g>
  </svg>
}

// The paw prints.
import ./clues { Stretch }
import ./curve { Curve, Pose }
import ./floor_plan { track_paint, track_width }
import ./gait { footfalls }
import ./geometry { Point }
import ./paws { Prints }

// Each shape points right. A stain colors --toes, --pad and --speck, and fades from them in turn.
pub view PrintShapes() {
  <g id="paw">
    <path
      d="M-8.5 0c-2-4-1-7.5 2.5-7c3 .5 7.5 3 7.5 7s-4.5 6.5-7.5 7c-3.5 .5-4.5-3-2.5-7z"
      fill="var(--pad)"
    />
    <circle cx="-3.5" r="2.9" fill="var(--speck)" stroke="none"/>
    for side in [-1, 1] {
      <g transform="scale(1 {side})" fill="var(--toes)">
        <ellipse cx="7.2" cy="2.9" rx="3.4" ry="2.4" transform="rotate(4)"/>
        <ellipse cx="7.4" cy="3.6" rx="3.1" ry="2.2" transform="rotate(39)"/>
      </g>
    }
  </g>

  // A scuff looks the same from either end.
  <g id="scuff">
    <ellipse rx="9" ry="4.2" fill="var(--pad)"/>
    <circle r="2.9" fill="var(--speck)" stroke="none"/>
    <ellipse cx="2" cy="-7" rx="7" ry="1.6" fill="var(--toes)"/>
    <ellipse cx="-2" cy="7" rx="7" ry="1.6" fill="var(--toes)"/>
  </g>
}

pub fn path_of(curve: Curve) -> Text {
  points = [curve.segments[0].from] + curve.segments.map(segment => segment.to)
  "M" + points.map(coordinates).join("L")
}

pub fn coordinates(point: Point) -> Text { "{point.x.to_fixed(1)} {point.y.to_fixed(1)}" }

pub fn placement_of(pose: Pose) -> Text {
  "translate({coordinates(pose.point)}) rotate({pose.heading.degrees().to_fixed(0)})"
}

// A track paints the floor again before its prints, and so hides the tracks that it treads on.
// It paints a little wider than itself, which leaves a gap in them that's easy to see.
// Only the first `reach` of it is drawn. Its children lie on it, and so under any later track.
pub view Track(
  stretch: Stretch,
  curve: Curve,
  reach: F64 = F64.infinity(),
  is_faded: Bool = false,
  children: view(),
) {
  live path = path_of(curve)

  <Stained prints={stretch.prints}>
    <g class="band" stroke-dasharray={dashes_to(reach, curve)}>
      <path d={@path} stroke="url(#ground)" stroke-width={2.0 * track_paint}/>
      <path class="edge" d={@path} stroke-width={track_width + 1.0}/>
      <path d={@path} stroke="url(#ground)" stroke-width={track_width - 2.0}/>
      <path class="smear" d={@path} stroke-width={track_width - 2.0}/>
    </g>
    <g class.faded={is_faded}>
      for index, pose in footfalls(curve, reach) key index {
        <Print is_scuffed={stretch.is_scuffed} transform={placement_of(pose)}/>
      }
    </g>
    children()
  </Stained>
}

view Print(is_scuffed: Bool, transform: Str) {
  if is_scuffed {
    <use href="#scuff" transform={transform}/>
  } else {
    <use href="#paw" transform={transform}/>
  }
}

view Stained(prints: Prints, children: view()) {
  match prints {
    :plain => <g class="prints">children()</g>
    :stained(substance, strength) => <g class="prints {substance.name} {strength.name}">
      children()
    </g>
  }
}

// A few prints by themselves, for the notebook. They point right unless `is_backward`.
pub view Swatch(prints: Prints, is_scuffed: Bool = false, is_backward: Bool = false) {
  <svg class="swatch" viewBox="-29 -16 58 32" aria-hidden="true">
    <rect x="-29" y="-16" width="58" height="32" fill="#d6ad7c"/>
    <Stained prints={prints}>
      <path class="smear" d="M-29 0h58" stroke-width="32"/>
      <g transform="rotate({if is_backward { 180 } else { 0 }})">
        <Print is_scuffed={is_scuffed} transform="translate(-13 -3)"/>
        <Print is_scuffed={is_scuffed} transform="translate(12 3)"/>
      </g>
    </Stained>
  </svg>
}

// The red yarn that marks a player's tracing.
pub view Yarn(curve: Curve, reach: F64 = F64.infinity()) {
  live path = path_of(curve)

  <g class="yarn" stroke-dasharray={dashes_to(reach, curve)}>
    <path d={@path} stroke="#fff6e6" stroke-width="9"/>
    <path d={@path} stroke="var(--yarn)" stroke-width="5.5"/>
  </g>
}

// The dashes that draw a line only as far as `reach`.
fn dashes_to(reach: F64, curve: Curve) -> Text? {
  if reach < curve.length { "{reach.to_fixed(1)} {curve.length.to_fixed(0)}" } else { none }
}

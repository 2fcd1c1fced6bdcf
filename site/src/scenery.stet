// The house and the yard, seen from above. Nothing here is a clue.
import ./floor_plan { height, width }

// The floors are a pattern, so that a track can paint them again over the tracks beneath it.
pub view GroundPatterns() {
  <pattern id="planks" width="240" height="68" patternUnits="userSpaceOnUse">
    <rect width="240" height="68" fill="#d6ad7c"/>
    <path d="M0 0h150v34H0zM70 34h170v34H70z" fill="#d2a774"/>
    <path d="M0 .5h240M0 34.5h240M150 0v34M70 34v34" stroke="#c3965f"/>
  </pattern>
  <pattern id="kitchen-tiles" x="18" y="24" width="68" height="68" patternUnits="userSpaceOnUse">
    <rect width="68" height="68" fill="#dcc08a"/>
    <path d="M0 0h34v34H0zM34 34h34v34H34z" fill="#d5b57a"/>
  </pattern>
  <pattern id="bathroom-tiles" x="18" y="486" width="27" height="27" patternUnits="userSpaceOnUse">
    <rect width="27" height="27" fill="#a3c9c6"/>
    <path d="M0 .5h27M.5 0v27" stroke="#b6d6d3" stroke-width="1.5"/>
  </pattern>
  <pattern id="lawn" width="140" height="120" patternUnits="userSpaceOnUse">
    <rect width="140" height="120" fill="#9dbf72"/>
    <rect width="70" height="120" fill="#98ba6c"/>
    <path
      d="M24 30l-3-6m3 6v-8m0 8l4-6M104 92l-3-6m3 6v-8m0 8l4-6"
      stroke="#84a85a"
      stroke-width="1.5"
      stroke-linecap="round"
    />
  </pattern>
  <pattern id="ground" width={width} height={height} patternUnits="userSpaceOnUse">
    <Ground/>
  </pattern>
}

pub view Ground() {
  <rect width={width} height={height} fill="url(#lawn)"/>
  <rect x="18" y="18" width="632" height="684" fill="url(#planks)"/>
  <rect x="18" y="18" width="428" height="278" fill="url(#kitchen-tiles)"/>
  <rect x="18" y="486" width="244" height="216" fill="url(#bathroom-tiles)"/>
  <rect x="644" y="130" width="12" height="496" fill="#c4b79f"/>
}

// All that stands on the ground. It's drawn after the tracks, which would paint over its edges.
pub view Scenery() {
  <g>
    <Counter/>
    <Garden/>
    for index, wall in floor_plan.walls key index {
      <line class="wall" x1={wall.from.x} y1={wall.from.y} x2={wall.to.x} y2={wall.to.y}/>
    }
    // The front door, and the windows.
    <path d="M18 352v80" stroke="#b8432f" stroke-width="14"/>
    <path d="M18 110v90M500 18h96M400 702h130M18 560v70" stroke="#d6eef2" stroke-width="5"/>
  </g>
}

view Counter() {
  <rect x="18" y="18" width="428" height="38" fill="#f4ecdc" stroke="#b79b68" stroke-width="2"/>
  <rect
    x="190"
    y="29"
    width="62"
    height="22"
    rx="7"
    fill="#bccbd0"
    stroke="#8fa2a8"
    stroke-width="2"
  />
  <path d="M221 25v12" stroke="#74868c" stroke-width="4" stroke-linecap="round"/>
  <rect x="46" y="26" width="84" height="27" rx="4" fill="#57504b"/>
  for x in [63, 88, 113] {
    <circle cx={x} cy="40" r="8" fill="none" stroke="#9a918a" stroke-width="2.5"/>
  }
  <circle cx="392" cy="40" r="12" fill="#fff" stroke="#d9cdb5" stroke-width="2"/>
  <circle cx="388" cy="38" r="5" fill="#d9533c"/>
  <circle cx="396" cy="42" r="5" fill="#eda73b"/>
}

view Garden() {
  <path d="M657 9H1071V711H657" fill="none" stroke="#f4ecdc" stroke-width="5"/>
  <path
    d="M675 9H1071V711H657"
    fill="none"
    stroke="#f4ecdc"
    stroke-width="11"
    stroke-dasharray="0 36"
    stroke-linecap="square"
  />
  <Bush x={1062} y={16}/>
  <Bush x={1070} y={712}/>
  <Bush x={740} y={728}/>
}

view Bush(x: Int, y: Int) {
  <g transform="translate({x} {y})">
    <path
      d="M-44 0a20 20 0 0 1 12-32a22 22 0 0 1 40-8a22 22 0 0 1 32 30a22 22 0 0 1-12 42a22 22 0 0 1-42 6a22 22 0 0 1-30-38"
      fill="#5f9150"
    />
    <path
      d="M-26-4a13 13 0 0 1 16-20a15 15 0 0 1 28 8a15 15 0 0 1-4 30a15 15 0 0 1-28 2a12 12 0 0 1-12-20"
      fill="#74a55f"
    />
  </g>
}

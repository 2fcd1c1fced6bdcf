// What stands at each spot. Each is drawn around the origin, and covers the ends of the tracks.
import ./spots { Spot }

// `is_disturbed` is whether the dog has been there yet.
pub view Prop(spot: Spot, is_disturbed: Bool) {
  match spot {
    :doormat => <Doormat/>
    :basket => <Basket/>
    :cake => <Cake has_fallen={is_disturbed}/>
    :bath => <Bath has_splashed={is_disturbed}/>
    :flour => <Flour has_spilled={is_disturbed}/>
    :mud => <Mud/>
    :paint => <Paint has_spilled={is_disturbed}/>
    :bowl => <Mat><Bowl is_empty={is_disturbed}/></Mat>
    :slippers => <Mat><Slippers is_scattered={is_disturbed}/></Mat>
    :cat => <Mat><Cat is_cross={is_disturbed}/></Mat>
    :teddy => <Mat><Teddy is_flopped={is_disturbed}/></Mat>
    :laundry => <Mat><Laundry/></Mat>
    :bone => <Mat><Bone/></Mat>
    :ball => <Mat><Ball/></Mat>
    :gnome => <Mat><Gnome has_toppled={is_disturbed}/></Mat>
    :tulips => <Mat><Tulips is_bent={is_disturbed}/></Mat>
  }
}

view Mat(children: view()) {
  <circle class="mat" r="38"/>
  <g transform="translate(0 -3)">children()</g>
}

const puddle = "M-42 2c-6-16 8-24 14-32s20-12 30-10s16 0 26 8s18 18 14 32s2 22-12 30s-20 12-32 11s-24-4-30-14s-6-14-10-25z"

view Doormat() {
  <rect
    x="-40"
    y="-39"
    width="80"
    height="78"
    rx="12"
    fill="#a9743f"
    stroke="#6f4722"
    stroke-width="3"
  />
  <rect
    x="-32"
    y="-31"
    width="64"
    height="62"
    rx="6"
    fill="none"
    stroke="#e8c88f"
    stroke-width="2"
    stroke-dasharray="5 4"
  />
  <path
    d="M-17-3L0-19L17-3M-12-6v19h24v-19M-3 13v-9h6v9"
    fill="none"
    stroke="#f7e6c2"
    stroke-width="3.5"
    stroke-linejoin="round"
    stroke-linecap="round"
  />
}

view Basket() {
  <circle r="50" fill="#a06b35" stroke="#6f4722" stroke-width="2"/>
  <circle r="45.5" fill="none" stroke="#c9975a" stroke-width="6" stroke-dasharray="7 4"/>
  <circle r="41" fill="#6f9fb0"/>
}

view Cake(has_fallen: Bool) {
  <circle class="mat" r="38"/>
  if has_fallen {
    <path
      d="M-30 10c-4-10 10-12 18-13s36-4 41 6s-6 16-16 15s-12 6-22 4s-18-2-21-12z"
      fill="#f4a3bb"
    />
    <circle cx="-25" cy="-10" r="3" fill="#f4a3bb"/>
    <circle cx="-19" cy="11" r="4.5" fill="#cf2f3f"/>
  } else {
    <path d="M-28 15h56" stroke="#8fa2a8" stroke-width="4" stroke-linecap="round"/>
  }
  <g class="movable" class.tipped={has_fallen}>
    <rect x="-21" y="-12" width="42" height="25" rx="3" fill="#d99a55"/>
    <path d="M-21 5h42" stroke="#fff4dc" stroke-width="3"/>
    <path
      d="M-22-5v-6q0-5 5-5h34q5 0 5 5v6a5.5 5.5 0 0 1-11 0a5.5 5.5 0 0 1-11 0a5.5 5.5 0 0 1-11 0a5.5 5.5 0 0 1-11 0"
      fill="#ef7fa2"
    />
    if not has_fallen { <circle cy="-20" r="5" fill="#cf2f3f"/> }
  </g>
}

view Bath(has_splashed: Bool) {
  if has_splashed {
    <path class="spill" d={puddle} transform="scale(1.3 1.150)" fill="#cdeef7"/>
  }
  <rect
    x="-50"
    y="-38"
    width="100"
    height="76"
    rx="34"
    fill="#fff"
    stroke="#7fa5a6"
    stroke-width="2"
  />
  <rect x="-42" y="-30" width="84" height="60" rx="27" fill="#86cfe6"/>
  <path
    d="M-24-12h.1M-14-19h.1M-29 0h.1M27 10h.1M19 17h.1"
    stroke="#fff"
    stroke-width="13"
    stroke-linecap="round"
  />
  <path d="M-12 0q8 3 14-1h12q2 14-12 14t-14-13" fill="#fbd13b"/>
  <circle cx="8" cy="-6" r="7" fill="#fbd13b"/>
  <path d="M14-8l7 2.5l-7 2.5" fill="#ee7f2d"/>
  <circle cx="9.5" cy="-7.5" r="1.3" fill="#3a2a20"/>
}

view Flour(has_spilled: Bool) {
  <circle class="mat" r="38"/>
  if has_spilled {
    <path class="spill" d={puddle} fill="#fff" stroke="#d9cdb5" stroke-width="2"/>
  }
  <g class="movable" class.tipped={has_spilled}>
    <path
      d="M-12-16l-4-9h32l-4 9q9 16 7 33h-38q-2-17 7-33"
      fill="#e3cfa6"
      stroke="#a88c58"
      stroke-width="2"
      stroke-linejoin="round"
    />
    <path
      d="M-12-16h24M0 12v-20m0 14l-6-5m6 5l6-5m-6-2l-5-5m5 5l5-5"
      fill="none"
      stroke="#a9743f"
      stroke-width="2.2"
      stroke-linecap="round"
    />
  </g>
}

view Mud() {
  <path d={puddle} fill="#54321a"/>
  <path d={puddle} transform="rotate(70) scale(.7)" fill="#6b4425"/>
  <path
    d="M-18-8q10-9 24-6M-4 10q10 3 19-5"
    fill="none"
    stroke="#97693f"
    stroke-width="3"
    stroke-linecap="round"
  />
}

view Paint(has_spilled: Bool) {
  <circle class="mat" r="38"/>
  if has_spilled {
    <path class="spill" d={puddle} transform="rotate(140)" fill="#2250e0"/>
  }
  <g class="movable" class.tipped={has_spilled}>
    <path d="M-16-14v27a16 6 0 0 0 32 0v-27" fill="#e2e7ea" stroke="#74868c" stroke-width="2"/>
    <path d="M-15-3a16 6 0 0 0 30 0v10a16 6 0 0 1-30 0" fill="#7d9bf5"/>
    <ellipse cy="-14" rx="16" ry="6" fill="#2250e0" stroke="#74868c" stroke-width="2"/>
  </g>
}

view Bowl(is_empty: Bool) {
  <path d="M-20-6l-6 18q26 10 52 0l-6-18" fill="#d9533c"/>
  <ellipse cy="-6" rx="20" ry="7" fill="#9c3422"/>
  <path d="M-6 9h12" stroke="#fff4dc" stroke-width="4" stroke-linecap="round"/>
  if not is_empty {
    <path
      d="M-11-7h.1M-3-6h.1M5-6h.1M12-7h.1M-6-12h.1M3-13h.1"
      stroke="#b9803f"
      stroke-width="8"
      stroke-linecap="round"
    />
  }
}

view Slippers(is_scattered: Bool) {
  for x in [-11, 11] {
    <g transform="translate({x} 0) rotate({if is_scattered { x * 2 - 8 } else { 0 }})">
      <rect x="-8" y="-21" width="16" height="42" rx="8" fill="#dcc3ea"/>
      <path d="M-9 2v-14a9 10 0 0 1 18 0v14q-9-5-18 0" fill="#8e62ad"/>
      <circle cy="-8" r="4" fill="#fff"/>
    </g>
  }
}

view Cat(is_cross: Bool) {
  <path d="M-21-4l-1-20l14 9q8-2 16 0l14-9l-1 20q4 24-21 24t-21-24" fill="#6d7078"/>
  if is_cross {
    <path d="M-15-4l11 3q-3 7-9 4zM15-4l-11 3q3 7 9 4z" fill="#e6dc5a"/>
  } else {
    <path d="M-14-1q5 5 10 0M4-1q5 5 10 0" fill="none" stroke="#2e3035" stroke-width="2"/>
  }
  <path d="M-3 6h6l-3 4" fill="#f4a3bb"/>
  <path d="M-10 9l-19-2m19 5l-17 4M10 9l19-2m-19 5l17 4" stroke="#3a2a20" stroke-width="1"/>
}

view Teddy(is_flopped: Bool) {
  <g class="movable" class.tipped={is_flopped}>
    <path
      d="M-11-20h.1M11-20h.1M-15 5h.1M15 5h.1M-10 20h.1M10 20h.1"
      stroke="#9a6232"
      stroke-width="12"
      stroke-linecap="round"
    />
    <circle cy="9" r="13" fill="#bd8347"/>
    <circle cy="-10" r="13" fill="#bd8347"/>
    <ellipse cy="-6" rx="6" ry="5" fill="#f0d9b0"/>
    <path d="M-5-13h.1M5-13h.1M0-7h.1" stroke="#3a2a20" stroke-width="3.5" stroke-linecap="round"/>
  </g>
}

view Laundry() {
  <path d="M-18-4q0-18 14-14t6 14" fill="#ef7fa2"/>
  <path d="M-2-4q2-20 14-15t7 15" fill="#58b0a0"/>
  <path d="M-23-6h46l-5 26h-36z" fill="#e3b25e"/>
  <path d="M-11-1v16M0-1v16M11-1v16" stroke="#b9803f" stroke-width="3" stroke-linecap="round"/>
  <path
    d="M17-8q7 0 7 8v9l5 3"
    fill="none"
    stroke="#d9533c"
    stroke-width="6"
    stroke-linecap="round"
  />
}

view Bone() {
  <ellipse cy="10" rx="24" ry="10" fill="#7ba257"/>
  <path
    d="M-12-4h24a7 7 0 1 1 10 4a7 7 0 1 1-10 4h-24a7 7 0 1 1-10-4a7 7 0 1 1 10-4z"
    transform="rotate(-28)"
    fill="#fff"
    stroke="#a88c58"
    stroke-width="2"
    stroke-linejoin="round"
  />
}

view Ball() {
  <circle r="19" fill="#cddc39" stroke="#98a520" stroke-width="2"/>
  <path d="M-13-13q12 13 0 26M13-13q-12 13 0 26" fill="none" stroke="#fff" stroke-width="2.5"/>
}

view Gnome(has_toppled: Bool) {
  <g class="movable" class.tipped={has_toppled}>
    <path d="M-14 24q-2-24 14-24t14 24z" fill="#3f8f7f"/>
    <path d="M-11-4q0 16 11 22q11-6 11-22" fill="#fff" stroke="#cfc4ae"/>
    <ellipse cy="-3" rx="8" ry="5.5" fill="#f3b995"/>
    <path d="M-13-5L0-29L13-5z" fill="#d9533c"/>
  </g>
}

view Tulips(is_bent: Bool) {
  for lean in [-1, 0, 1] {
    <g transform="rotate({lean * (if is_bent { 40 } else { 24 })} 0 20)">
      <path d="M0 22v-30" stroke="#5f9150" stroke-width="3" stroke-linecap="round"/>
      <path
        d="M-7-25l4 4l3-5l3 5l4-4q3 17-7 17t-7-17"
        fill={if lean == 0 { "#eda73b" } else { "#e2567a" }}
      />
    </g>
  }
}

// How to read the tracks.
import ./clues { Stretch }
import ./curve { Bend, Curve }
import ./geometry { Point }
import ./paws { Prints }
import ./tracks { Swatch, Track }

pub view Legend() {
  <section class="legend" aria-label="How to read the tracks">
    <article>
      <Crossing/>
      <div>
        <h2>"Later prints lie on top"</h2>
        <p>"Trace the track underneath before the one that treads on it."</p>
      </div>
    </article>
    <article class="stains">
      <div class="samples"><Fading/></div>
      <div>
        <h2>"Stains fade at each stop"</h2>
        <p>
          "Mud, flour and paint last three stretches. A new spill covers them, and the bath washes them off."
        </p>
      </div>
    </article>
    <article class="toes">
      <div class="samples">
        <figure><Swatch prints={:plain}/><figcaption>"toes"</figcaption></figure>
        <figure>
          <Swatch prints={:plain} is_scuffed={true}/><figcaption>"scuffs"</figcaption>
        </figure>
      </div>
      <div>
        <h2>"Toes point the way"</h2>
        <p>
          "Scuffs could go either way. A Menace has some. An Outlaw scuffs all but its first and last stretches, so go by stains and overlaps."
        </p>
      </div>
    </article>
  </section>
}

// The samples come from the rule itself, so they can't disagree with it.
fn fading_prints() -> List<Prints> {
  var samples: List<Prints> = [paws.leaving(:paint, :plain)]
  while samples.last() is some(prints) and prints != :plain {
    samples.push(paws.leaving(:ball, prints))
  }

  samples
}

view Fading() {
  for index, prints in fading_prints() key index {
    <figure>
      <Swatch prints={prints}/>
      <figcaption>
        if prints is :stained(_, strength) { {strength.name} } else { "clean" }
      </figcaption>
    </figure>
  }
}

view Crossing() {
  <svg class="crossing" viewBox="270 350 100 80" aria-hidden="true">
    <rect x="270" y="350" width="100" height="80" fill="url(#ground)"/>
    <Sample from={Point(190.0, 470.0)} to={Point(450.0, 310.0)} prints={:stained(:mud, :fresh)}/>
    <Sample from={Point(210.0, 280.0)} to={Point(430.0, 500.0)} prints={:stained(:flour, :fresh)}/>
  </svg>
}

view Sample(from: Point, to: Point, prints: Prints) {
  <Track
    stretch={Stretch { from: :cat, to: :ball, prints }}
    curve={Curve(from, to, Bend {})}
  ></Track>
}

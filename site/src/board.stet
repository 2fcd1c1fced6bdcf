// The picture that the game is played on.
import ./cases { Case }
import ./dog { SleepingDog }
import ./floor_plan { height, position, width }
import ./mystery
import ./props { Prop }
import ./scenery { GroundPatterns, Scenery }
import ./spots { Spot }
import ./tracks { PrintShapes, Track, coordinates }

pub view Board(case: Case) {
  <svg class="board" viewBox="0 0 {width} {height}" role="img" aria-label="The house and the yard">
    <defs><GroundPatterns/><PrintShapes/></defs>
    <Scenery/>
    // The stretches are in the order that they were walked, so each is painted over the earlier
    // ones.
    <g class="tracks">
      for index, stretch in case.mystery.evidence.stretches key index {
        <Track stretch={stretch} curve={case.curves[index]}/>
      }
    </g>
    for spot in Spot.all {
      <g class="spot" transform="translate({coordinates(position(spot))})">
        <Prop spot={spot} is_disturbed={mystery.visits(case.mystery.real_walk, spot) > 0}/>
        if spot == :basket {
          <SleepingDog is_found_out={false}/>
        } else {
          <text y="41">{spot.label}</text>
        }
      </g>
    }
  </svg>
}

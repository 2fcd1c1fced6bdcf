// What the board shows during a replay.
import ./clues { Step }
import ./dog { RunningDog }
import ./game
import ./timeline { Frame }
import ./tracks { Track, coordinates }

// A replay lays the tracks down again, in the order that the player traced them.
pub view TracksSoFar(frame: Frame) {
  <g class="tracks">
    for at, step in game.attempt.route if at <= frame.at key at {
      <LaidTrack step={step} reach={if at < frame.at { F64.infinity() } else { frame.reach }}/>
    }
  </g>
}

view LaidTrack(step: Step, reach: F64) {
  live curve = game.case.curve_of(step)

  <Track
    stretch={game.case.mystery.evidence.stretches[step.stretch]}
    curve={@curve}
    reach={reach}
  ></Track>
}

pub view Runner(frame: Frame) {
  step = game.attempt.route.get(frame.at) else return
  pose = game.case.curve_of(step).pose_at(frame.reach)

  <g
    class="runner"
    transform="translate({coordinates(pose.point)}) rotate({pose.heading.degrees().to_fixed(0)})"
  >
    <RunningDog is_running={frame.is_running}/>
  </g>
}

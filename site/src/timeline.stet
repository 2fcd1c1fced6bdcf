// Where the dog is at each moment of a replay.
import ./cases { Case }
import ./clues { Step }
import ./spots { Spot }

const units_a_second = 430.0
const opening_seconds = 1.0

// The dog stops this far short of a spot, so as not to hide what it does there.
const standoff = 56.0

// The dog is `reach` along the step whose index is `at`, and has come to `arrivals` spots.
pub data Frame { at: Int, reach: F64, arrivals: Int, is_running: Bool }

// It's none once the replay is over.
pub fn frame_at(case: Case, route: [Step], seconds: F64) -> Frame? {
  var left = seconds - opening_seconds
  if left < 0.0 {
    return Frame { at: 0, reach: 0.0, arrivals: 0, is_running: false }
  }

  for at, step in route {
    stop = case.curves[step.stretch].length - standoff
    if left < stop / units_a_second {
      return Frame { at, reach: left * units_a_second, arrivals: at, is_running: true }
    }

    left -= stop / units_a_second
    if left < pause_at(step.to) {
      return Frame { at, reach: stop, arrivals: at + 1, is_running: false }
    }

    left -= pause_at(step.to)
    if left < standoff / units_a_second {
      return Frame { at, reach: stop + left * units_a_second, arrivals: at + 1, is_running: true }
    }

    left -= standoff / units_a_second
  }

  none
}

table pause_at(spot: Spot) -> F64 {
  :cake or :bath => 1.3
  else           => 0.35
}

// Plays a solved route back.
import ./game
import ./timeline { Frame, frame_at }

var seconds: F64? = none

pub live frame: Frame? = if @seconds is some(seconds) {
  frame_at(game.case, game.attempt.route, seconds)
} else {
  none
}

pub live is_playing = @frame is not none

// The steps whose ends the dog has reached, which is all of them unless a replay is under way.
pub live arrivals = @frame?.arrivals else game.attempt.route.size

pub fn play() { @seconds = 0.0 }
pub fn stop() { @seconds = none }

task roll {
  run while @is_playing

  var last_frame = await Window.next_frame()
  loop {
    now = await Window.next_frame()

    // A hidden tab gets no frames, so a long gap counts as a short one.
    if edit @seconds is some(seconds) { seconds += min(now - last_frame, 250.0) / 1000.0 }
    last_frame = now
  }
}

// Where the crank is, and the motor that turns it.
import ./cam { Step }
import ./stretch { steps_per_degree, steps_per_turn }

const degrees_a_second = 80.0

var position = 0.0
pub var is_turning = not Window.matches_media("(prefers-reduced-motion: reduce)")

// Everything is drawn at a sampled angle, so the roller sits exactly on the outline.
pub live step: Step =
  (@position * F64(steps_per_degree)).round().to_int_clamped().floor_mod(steps_per_turn)

pub live degrees = degrees_at(@step)

pub fn degrees_at(at: Int) -> F64 { F64(at) / F64(steps_per_degree) }

pub fn start_or_stop() { @is_turning = not @is_turning }

// Taking hold of the crank stops the motor.
pub fn turn_to(angle: F64) {
  @is_turning = false
  @position = angle.floor_mod(360.0)
}

pub fn turn_by(angle: F64) { turn_to(@position + angle) }

task motor {
  run while @is_turning

  var last_frame = await Window.next_frame()
  loop {
    now = await Window.next_frame()

    // A hidden tab gets no frames, so a long gap counts as a short one.
    seconds = min(now - last_frame, 100.0) / 1000.0
    @position = (@position + degrees_a_second * seconds).floor_mod(360.0)
    last_frame = now
  }
}

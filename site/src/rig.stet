// What all the copies of a machine share: its setup, its air and the timetable of a run.
import ./air { Air }
import ./ball { ticks_per_second }
import ./chamber { Point }
import ./setup { Setup }

// A run holds the balls in the rack, mixes them, opens the tube for a fixed time, and then rests.
pub type Phase = racked | mixing | drawing | resting

pub const racked_ticks = ticks_per_second * 6 / 10
pub const drawing_ticks = ticks_per_second * 25 / 10
pub const resting_ticks = ticks_per_second * 5 / 10

// Air rushes out through the open tube, which a ball feels from this far away.
const suction_reach = 0.55
const suction_speed = 12.0

pub type Rig { pub readonly setup: Setup, pub readonly air: Air }

pub fn Rig.new(setup: Setup) -> Rig {
  claim identical(result.setup, setup)

  Rig { setup, air: Air(setup.blower, setup.baffles) }
}

pub fn Rig.opening_tick(self) -> Int { racked_ticks + @setup.mixing_tenths * ticks_per_second / 10 }

pub fn Rig.run_ticks(self) -> Int { @opening_tick() + drawing_ticks + resting_ticks }

// How much of the mixing time has passed, from 0 to 1.
pub fn Rig.share_mixed(self, tick: Int) -> F64 {
  (F64(tick - racked_ticks) / F64(max(@opening_tick() - racked_ticks, 1))).clamp(0.0, 1.0)
}

pub fn Rig.phase_at(self, tick: Int) -> Phase {
  if tick < racked_ticks {
    :racked
  } else if tick < @opening_tick() {
    :mixing
  } else if tick < @opening_tick() + drawing_ticks {
    :drawing
  } else {
    :resting
  }
}

// The wind that the open tube adds to the blower's.
pub fn Rig.suction_at(self, at: Point) -> Point {
  axis = @setup.tube.axis
  if axis.dot(at) > 0.9 { return axis * suction_speed }

  toward_mouth = axis * 1.05 - at
  nearness = 1.0 - toward_mouth.length() / suction_reach
  if nearness <= 0.0 { return Point.zero() }
  toward_mouth.normalize_or_zero() * (suction_speed * nearness)
}

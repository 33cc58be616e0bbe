// The setpoints and their limits. Other modules can change the setpoints only through `change`.
must not panic

import ./units { KilogramsPerHour, LitersPerHour, Percent }
import ./water

pub data Setpoints {
  target_moisture: Percent,
  dosing_rate: LitersPerHour,
  wheat_flow: KilogramsPerHour = 0,
}

// Both ends are allowed.
pub data Limits { min: Setpoints, max: Setpoints }

fn Limits.allow(self, setpoints: Setpoints) -> Bool {
  @min.target_moisture <= setpoints.target_moisture <= @max.target_moisture
    and @min.dosing_rate <= setpoints.dosing_rate <= @max.dosing_rate
    and @min.wheat_flow <= setpoints.wheat_flow <= @max.wheat_flow
}

pub type Mill { pub readonly limits: Limits, pub readonly setpoints: Setpoints }
  // **Limits.** A setpoint is never outside the limits that the mill configured.
  claim @limits.min.target_moisture <= @setpoints.target_moisture <= @limits.max.target_moisture
  claim @limits.min.dosing_rate <= @setpoints.dosing_rate <= @limits.max.dosing_rate
  claim @limits.min.wheat_flow <= @setpoints.wheat_flow <= @limits.max.wheat_flow

// Returns none if a setpoint is outside its limits.
pub fn Mill.of(limits: Limits, setpoints: Setpoints) -> Mill? {
  if limits.allow(setpoints) { Mill { limits, setpoints } } else { none }
}

pub fn Mill.need(self, moisture: Percent) -> LitersPerHour {
  water.need(@setpoints.wheat_flow, moisture, @setpoints.target_moisture)
}

// Changes all the setpoints, or returns false and changes none.
pub fn Mill.change(edit self, setpoints: Setpoints) -> Bool {
  if not @limits.allow(setpoints) { return false }
  @setpoints = setpoints
  true
}

// The setpoints, their limits and the mode. Other modules can change them only through `change`.
must not panic

import ./units { KilogramsPerHour, LitersPerHour, Percent }
import ./water

pub data Setpoints {
  target_moisture: Percent,
  dosing_rate: LitersPerHour,
  wheat_flow: KilogramsPerHour = 0,
}

// Both ends are allowed.
pub data Limits { min: Setpoints, max: Setpoints }

fn Limits.allow(self, setpoints: Setpoints) -> Bool {
  @min.target_moisture <= setpoints.target_moisture <= @max.target_moisture
    and @min.dosing_rate <= setpoints.dosing_rate <= @max.dosing_rate
    and @min.wheat_flow <= setpoints.wheat_flow <= @max.wheat_flow
}

pub table Mode | code: u16 {
  manual       | 0
  automatic    | 1
}

pub table Status   | code: u32 {
  manual           | 0
  following_need   | 1
  need_below_limit | 2
  need_above_limit | 3
}

// In automatic, the dosing rate that's kept here isn't used. `in_force` has the real one.
pub type Mill {
  pub readonly limits: Limits,
  pub readonly setpoints: Setpoints,
  pub readonly mode: Mode,
}
  // **Limits.** A setpoint is never outside the limits that the mill configured.
  claim @limits.min.target_moisture <= @setpoints.target_moisture <= @limits.max.target_moisture
  claim @limits.min.dosing_rate <= @setpoints.dosing_rate <= @limits.max.dosing_rate
  claim @limits.min.wheat_flow <= @setpoints.wheat_flow <= @limits.max.wheat_flow

// Returns none if a setpoint is outside its limits.
pub fn Mill.of(limits: Limits, setpoints: Setpoints) -> Mill? {
  if limits.allow(setpoints) { Mill { limits, setpoints, mode: :manual } } else { none }
}

pub fn Mill.need(self, moisture: Percent) -> LitersPerHour {
  water.need(@setpoints.wheat_flow, moisture, @setpoints.target_moisture)
}

// The setpoints that apply at this moisture. The automatic rate is worked out each time that it's
// asked for, so it can't go stale.
pub fn Mill.in_force(self, moisture: Percent) -> Setpoints {
  // **Harm.** However wet or dry the wheat is, the water stays within the mill's limits.
  claim @limits.min.dosing_rate <= result.dosing_rate <= @limits.max.dosing_rate

  match @mode {
    :manual => @setpoints
    :automatic => Setpoints {
      ..@setpoints,
      dosing_rate: min(max(@need(moisture), @limits.min.dosing_rate), @limits.max.dosing_rate),
    }
  }
}

pub fn Mill.status(self, moisture: Percent) -> Status {
  if @mode is :manual { return :manual }

  need = @need(moisture)
  if need < @limits.min.dosing_rate { return :need_below_limit }
  if need > @limits.max.dosing_rate { return :need_above_limit }
  :following_need
}

// Changes all the setpoints and the mode, or returns false and changes nothing.
pub fn Mill.change(edit self, setpoints: Setpoints, mode: Mode) -> Bool {
  if not @limits.allow(setpoints) { return false }
  @setpoints = setpoints
  @mode = mode
  true
}

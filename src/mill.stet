// The setpoints, their limits and the mode. Other modules can change them only through `change`.
must not panic

import ./units { KilogramsPerHour, LitersPerHour, Percent }
import ./water

pub data Setpoints {
  target_moisture: Percent,
  dosing_rate: LitersPerHour,
  wheat_flow: KilogramsPerHour,
}

// Both ends are allowed.
pub data Limits { min: Setpoints, max: Setpoints }

fn Limits.allow(self, setpoints: Setpoints) -> Bool {
  @min.target_moisture <= setpoints.target_moisture <= @max.target_moisture
    and @min.dosing_rate <= setpoints.dosing_rate <= @max.dosing_rate
    and @min.wheat_flow <= setpoints.wheat_flow <= @max.wheat_flow
}

pub table Mode | code: u16 {
  manual       | 0
  automatic    | 1
}

pub table Status   | code: u32 {
  manual           | 0
  following_need   | 1
  need_below_limit | 2
  need_above_limit | 3
}

// Only manual has a rate to keep. `Mill.in_force` works out an automatic one.
pub type Dosing = manual(LitersPerHour) | automatic

pub type Mill {
  pub readonly limits: Limits,
  pub readonly target_moisture: Percent,
  pub readonly wheat_flow: KilogramsPerHour,
  pub readonly dosing: Dosing,
}
  // **Limits.** A setpoint is never outside the limits that the mill configured.
  claim @limits.min.target_moisture <= @target_moisture <= @limits.max.target_moisture
  claim @limits.min.wheat_flow <= @wheat_flow <= @limits.max.wheat_flow
  claim match @dosing {
    :manual(rate) => @limits.min.dosing_rate <= rate <= @limits.max.dosing_rate
    :automatic => @limits.min.dosing_rate <= @limits.max.dosing_rate
  }

// Returns a mill in manual, or none if a setpoint is outside its limits.
pub fn Mill.of(limits: Limits, setpoints: Setpoints) -> Mill? {
  if not limits.allow(setpoints) { return none }
  Setpoints { target_moisture, dosing_rate, wheat_flow } = setpoints
  Mill { limits, target_moisture, wheat_flow, dosing: :manual(dosing_rate) }
}

pub fn Mill.mode(self) -> Mode {
  match @dosing {
    :manual(_) => :manual
    :automatic => :automatic
  }
}

pub fn Mill.need(self, moisture: Percent) -> LitersPerHour {
  water.need(@wheat_flow, moisture, @target_moisture)
}

// The setpoints that apply at this moisture. The automatic rate is worked out each time that it's
// asked for, so it can't go stale.
pub fn Mill.in_force(self, moisture: Percent) -> Setpoints {
  // **Harm.** However wet or dry the wheat is, the water stays within the mill's limits.
  claim @limits.min.dosing_rate <= result.dosing_rate <= @limits.max.dosing_rate

  dosing_rate = match @dosing {
    :manual(rate) => rate
    :automatic => min(max(@need(moisture), @limits.min.dosing_rate), @limits.max.dosing_rate)
  }

  Setpoints { target_moisture: @target_moisture, dosing_rate, wheat_flow: @wheat_flow }
}

pub fn Mill.status(self, moisture: Percent) -> Status {
  if @dosing is :manual(_) { return :manual }

  need = @need(moisture)
  if need < @limits.min.dosing_rate { return :need_below_limit }
  if need > @limits.max.dosing_rate { return :need_above_limit }
  :following_need
}

// Changes all the setpoints and the mode, or returns false and changes nothing. The dosing rate has
// to be within its limits in either mode, but is kept only in manual.
pub fn Mill.change(edit self, setpoints: Setpoints, mode: Mode) -> Bool {
  if not @limits.allow(setpoints) { return false }
  @target_moisture = setpoints.target_moisture
  @wheat_flow = setpoints.wheat_flow
  @dosing = match mode {
    :manual => :manual(setpoints.dosing_rate)
    :automatic => :automatic
  }

  true
}

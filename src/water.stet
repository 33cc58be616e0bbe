// Works out how much water the wheat needs. A liter of water weighs a kilogram.
must not panic

import ./rules
import ./units { KilogramsPerHour, LitersPerHour, Percent, max_rate }

// The rate that brings this flow of wheat from its moisture to the target, to the nearest count.
// A need that's too large for its registers counts as the most that they hold.
pub fn need(flow: KilogramsPerHour, moisture: Percent, target: Percent) -> LitersPerHour {
  // **The need.** It's the formula's exact answer, rounded once.
  claim result.units == rules.need(flow.units, moisture.units, target.units)

  // **Harm.** By weight, the wheat ends up neither too wet nor too dry: half a count less wouldn't
  // take it past the target, and half a count more wouldn't leave it short.
  claim result == 0 or excess_water(flow, moisture, target, 2 * result.units - 1) <= 0
  claim result == max_rate or excess_water(flow, moisture, target, 2 * result.units + 1) >= 0

  if flow == 0 or moisture >= target { return 0 }

  // There's no answer at a target of 100%, which no amount of water reaches.
  count = (1_000 * flow.units).mul_div((target - moisture).units, (100 - target).units, :half_up)
    else return max_rate
  LitersPerHour.units(min(count, max_rate.units))
}

// The water in the wheat after dosing this many half counts, less the target's share of its weight.
spec fn excess_water(flow: KilogramsPerHour, moisture: Percent, target: Percent, dose: Int) -> Int {
  wheat = 2_000 * flow.units
  wheat * moisture.units + dose * 1_000_000 - (wheat + dose) * target.units
}

expect need(10_000, moisture: 12, target: 16) == 476.190
expect need(10_000, moisture: 12, target: 17) == 602.410

test "a half goes up, and anything less goes down" {
  expect need(9_568, moisture: 12, target: 14.8032) == 314.813  // exactly 314.8125
  expect need(400, moisture: 19.9999, target: 20) == 0.001      // exactly 0.0005
  expect need(399, moisture: 19.9999, target: 20) == 0
}

test "no water is needed with no wheat, or with wheat that's at or above the target" {
  expect need(0, moisture: 12, target: each(16, 100)) == 0
  expect need(4_294_967_295, moisture: 12, target: each(0, 11.9999, 12)) == 0
  expect need(1, moisture: 100, target: 100) == 0
}

test "a need that's too large for its registers counts as the most that they hold" {
  expect need(4_294_967, moisture: 12, target: 56) == 4_294_967
  expect need(4_294_968, moisture: 12, target: 56) == 4_294_967.295
  expect need(1, moisture: 12, target: 100) == 4_294_967.295
  expect need(4_294_967_295, moisture: 0, target: each(99.9999, 100)) == 4_294_967.295
}

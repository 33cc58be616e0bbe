// Makes up the moisture of the wheat that's coming in, before any water is added.
must not panic

import ./units { FourPlaces, Percent }

// A percentage in the range that the made-up moisture stays in.
pub type Reading = FourPlaces where 11 <= it <= 13

// The reading depends only on the time, so all panels see the same one. It drifts slowly around
// 12%, with a quicker ripple on top.
pub fn reading_at(time: Moment) -> Percent {
  claim 11 <= result <= 13

  drift = triangle_wave(time, period_ms: 1_800_000, amplitude: 9_000)
  ripple = triangle_wave(time, period_ms: 47_000, amplitude: 1_000)
  Percent.units(120_000 + drift + ripple)
}

type Magnitude = Int where 1 <= it <= 1 << 30

// Falls from `amplitude` to `-amplitude`, and rises again, once in each period.
fn triangle_wave(time: Moment, period_ms: Magnitude, amplitude: Magnitude) -> Int {
  claim -amplitude <= result <= amplitude

  phase = time.ms().floor_mod(period_ms)
  distance_from_middle = (2 * phase - period_ms).abs()
  2 * amplitude * distance_from_middle / period_ms - amplitude
}

expect reading_at(Moment.epoch()) == 13
expect reading_at(Moment.epoch() + 47 * 15m) == 11.2

test "the reading moves by less than 0.011% in a second" (seconds: u32) {
  time = Moment.epoch() + Duration.from_seconds(seconds)
  expect (reading_at(time + 1s).units - reading_at(time).units).abs() < 110
}

// How an invented cost or reading moves over the half year.
import random { Rng }
import ../rules/calendar { Day, day_count, is_weekend }

const days_to_shift = 6.0

// A lasting change, such as a launch or a cleanup, which multiplies the level by `factor`.
pub data Shift { start: Int = 0, factor: F64 = 1.0 }

pub data Trend { growth: F64, weekend_level: F64, shift: Shift = Shift {} }

pub fn Trend.steady(edit rng: Rng) -> Trend {
  Trend { growth: between(edit rng, 0.0, 0.14), weekend_level: between(edit rng, 0.78, 1.0) }
}

pub fn Trend.eventful(edit rng: Rng) -> Trend {
  factor = match rng.below(10) {
    0..=3 => between(edit rng, 1.3, 2.0)
    4 => between(edit rng, 0.5, 0.75)
    else => 1.0
  }

  shift = Shift { start: 28 + rng.below(day_count - 42), factor }
  Trend { ..Trend.steady(edit rng), shift }
}

// Returns one day's figure for something that starts out at about `usual`.
pub fn Trend.sample(self, usual: F64, day: Day, edit rng: Rng) -> Size {
  grown = 1.0 + @growth * F64(day) / F64(day_count)
  progress = (F64(day - @shift.start) / days_to_shift).clamp(0.0, 1.0)
  shifted = 1.0 + (@shift.factor - 1.0) * progress
  weekly = if is_weekend(day) { @weekend_level } else { 1.0 }
  noise = between(edit rng, 0.95, 1.05)
  (usual * grown * shifted * weekly * noise).round().to_int() else panic("every factor is small")
}

fn between(edit rng: Rng, low: F64, high: F64) -> F64 { low + (high - low) * rng.float() }

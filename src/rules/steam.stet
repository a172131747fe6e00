// How much steam a trap loses in a day, and what that costs.
pub module

import ./survey { Condition, Hundredths, Survey }

// The widest orifice at the highest pressure loses a little less than this limit in a day.
pub type DailyGrams = Int where 0 <= it <= 21_000_000_000

// The price of a tonne of steam, in any one currency.
pub type Price = Hundredths where 0 <= it <= 1_000_000_000, "must be from 0 to 1,000,000,000"

// Napier's formula: grams an hour, for each mm² of diameter squared and each bar of absolute
// pressure.
const napier_factor = 247
const atmosphere_millibars = 1013
const grams_per_tonne = 1_000_000

// How much of the orifice's full flow is lost.
table quarters_lost(condition: Condition) -> Int {
  :failed_open            => 4
  :leaking                => 1
  :good or :failed_closed => 0
}

pub fn daily_grams(survey: Survey) -> DailyGrams {
  // A trap that passes no steam, or has none behind it, is never charged for any.
  claim if survey.condition is :good | :failed_closed or survey.pressure == 0 { result == 0 }

  // Any other loses 0.247 kg an hour × mm² × absolute bar, or a quarter of that if it's leaking, to
  // the nearest gram.
  claim if survey.condition is :failed_open | :leaking and survey.pressure > 0 {
    scale = if survey.condition is :leaking { 4_000_000_000 } else { 1_000_000_000 }
    exact =
      247 * 24 * survey.orifice.units * survey.orifice.units * (10 * survey.pressure.units + 1013)
    -scale < 2 * (result * scale - exact) <= scale
  }

  if survey.pressure == 0 { return 0 }

  millibars = survey.pressure.units * 10 + atmosphere_millibars
  diameter = i128(survey.orifice.units)
  full_flow = 24 * napier_factor * diameter * diameter * millibars
  scale = 1000 * 1000 * 1000 * 4  // Thousandths of a mm twice, millibars and quarters.
  Int((full_flow * quarters_lost(survey.condition) + scale / 2) / scale)
}

// This is the only place where money is rounded, so totals agree however the days are grouped.
pub fn daily_cents(grams: DailyGrams, price: Price) -> Int {
  // It's the nearest cent, or the higher of two that are as near.
  claim -500_000 < result * 1_000_000 - grams * price.units <= 500_000

  Int((i128(grams) * price.units + grams_per_tonne / 2) / grams_per_tonne)
}

test "a day's loss follows Napier's formula" {
  open = Survey { day: 0, area: "A", orifice: 3, pressure: 7, condition: :failed_open }
  expect daily_grams(open) == 427_510  // 0.247 × 3² × 8.013 × 24 = 427.509576 kg
  expect daily_grams(Survey { ..open, condition: :leaking }) == 106_877
  expect daily_grams(Survey { ..open, condition: each(:good, :failed_closed) }) == 0
  expect daily_grams(Survey { ..open, orifice: 3.175 }) == 478_840
  expect daily_grams(Survey { ..open, pressure: 0 }) == 0
  expect daily_grams(Survey { ..open, orifice: 100, pressure: 350 }) == 20_808_050_640
}

test "a day's cost is rounded to the cent, with halves going up" {
  expect daily_cents(427_510, 30) == 1283
  expect daily_cents(500, 10) == 1
  expect daily_cents(499, 10) == 0
  expect daily_cents(21_000_000_000, 1_000_000_000) == 2_100_000_000_000_000
}

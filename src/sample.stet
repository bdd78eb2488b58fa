// Invents sixty years of weather, so that the program can be tried without a station's file.
import math { tau }
import random
import time { Date }

const first_date = Date { year: 1967, month: 1, day: 1 }
const last_date = Date { year: 2026, month: 12, day: 31 }

// Returns a station's CSV file, in °F and inches. A seed always gives the same weather.
pub fn weather(seed: Int) -> Text {
  var rng = random.new(seed), text = "date,high,low,rain\n"

  // The air mass is in standard deviations from normal. It lingers, which is what makes spells.
  var air_mass = 0.0, is_wet = false
  for date in first_date.through(last_date) {
    winter = (tau * F64(date.day_of_year() - 20) / 365.25).cos()
    warming = 0.03 * F64(date.year - first_date.year)
    air_mass = 0.75 * air_mass + 0.66 * rng.normal()
    mean = 52.0 - 23.0 * winter + warming + air_mass * (6.5 + 2.0 * winter)

    // Clouds keep the high and the low close together.
    is_wet = rng.chance(if is_wet { 0.48 } else { 0.24 })
    swing = (if is_wet { 5.0 } else { 7.5 }) - 1.5 * winter + 6.0 * rng.float()
    rain = if is_wet { -(0.33 - 0.1 * winter) * (1.0 - rng.float()).ln() } else { 0.0 }
    text.add("{date},{whole(mean + swing)},{whole(mean - swing)},{rain.to_fixed(2)}\n")
  }

  text
}

fn whole(degrees: F64) -> Int {
  degrees.round().to_int() else panic("a temperature is finite")
}

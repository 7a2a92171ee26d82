// A toy force balance for a supply vessel, which stands in for a real simulator. Speeds are in m/s,
// wave heights in m and forces in kN. At heading 0 the weather comes from dead ahead.

import holdfast { Weather }

// The thrust that's left in a failure case, along the ship and across it.
pub data Thrust { surge: F64, sway: F64 }

pub fn holds(thrust: Thrust, heading: F64, weather: Weather) -> Bool {
  weather.wind * weather.wind <= squared_wind_limit(thrust, heading, weather.current, weather.wave)
}

// This is negative if the current and the waves are too much by themselves.
pub fn squared_wind_limit(thrust: Thrust, heading: F64, current: F64, wave: F64) -> F64 {
  along = heading.to_radians().cos().abs() / thrust.surge
  across = heading.to_radians().sin().abs() / thrust.sway
  for_current = (12.0 * along + 110.0 * across) * current * current
  for_waves = (3.0 * along + 9.0 * across) * wave * wave
  (1.0 - for_current - for_waves) / (0.3 * along + 0.9 * across)
}

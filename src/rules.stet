// What a raw table allows, in real weather. The claims on the index's answers are in these words,
// which know nothing of rounding, staircases or coding.

import ./boundary { counts_as_pass, is_height }
import ./grid { Weather }
import ./rounding { Levels }
import ./tables { Table }

// Whether, at one of the grid's headings, the ship passed in some simulated weather that's at least
// this harsh in every way, and also in all simulated weather that's milder than that.
pub spec fn allows(results: Table, heading: Int, wind: F64, current: F64, wave: F64) -> Bool {
  opaque

  any wind_level, run_wind in results.grid.winds {
    any current_level, run_current in results.grid.currents {
      any wave_level, run_wave in results.grid.waves {
        wind <= run_wind
          and current <= run_current
          and wave <= run_wave
          and counts_as_pass(results, heading, wind_level, current_level, wave_level)
      }
    }
  }
}

// A staircase's height at the rounded current and wave says just which winds are allowed.
pub proof fn height_decides(
  results: Table,
  heading: Int,
  weather: Weather,
  levels: Levels,
  height: Int,
) {
  require rounding.is_rounded_up(results.grid.currents, weather.current, levels.current)
  require rounding.is_rounded_up(results.grid.waves, weather.wave, levels.wave)
  require is_height(results, heading, levels.current, levels.wave, height)
  claim every wind: F64 {
    allows(results, heading, wind, weather.current, weather.wave)
      == (height > 0 and wind <= results.grid.winds[height - 1])
  }
}

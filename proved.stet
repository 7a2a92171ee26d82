// The harm that must never happen, as claims about the package's public calls. This file is only
// here for its proofs. Its first part follows a raw table to an answer on the bridge, and the
// others mostly compare one call with another. None of them speaks of staircases or of how they're
// coded.
//
//   1. From the raw results to an answer
//   2. Worse weather, and weather beyond the grid
//   3. A list, against each of its cases
//   4. The sector and the advice, against the verdicts
//   5. A figure for enough

part src/proofs/proved, src/proofs/closures

import ./holdfast { Cell, Choice, Index, Outlook, Table, Verdict, Weather }
import ./src/boundary
import ./src/circle
import ./src/grid as grids
import ./src/rules
import ./src/turning

// ---- 1. From the raw results to an answer ----

// Adds a failure case to any index, then adds another, saves the index and loads it.
fn delivered(take index: Index, name: Str, results: Table, later: (Text, Table)) -> Index {
  claim if succeeds { result.stores(name, results) }

  index.add(name, results, _ => {})
  index.add(later.0, later.1, _ => {})
  Index.from_bytes(index.to_bytes())
}

// Whether every run at a grid heading passed, in this weather and in all that's milder.
spec fn nothing_failed(results: Table, heading: Int, weather: Weather) -> Bool {
  opaque

  every wind_level, wind in results.grid.winds {
    every current_level, current in results.grid.currents {
      every wave_level, wave in results.grid.waves {
        if wind <= weather.wind and current <= weather.current and wave <= weather.wave {
          results.has_pass(heading, wind_level, current_level, wave_level)
        }
      }
    }
  }
}

// The ship is never said to hold where a run failed, at the headings on either side. That's still
// so if the wind rises by the margin.
pub fn no_failure_is_approved(
  index: Index,
  name: Str,
  results: Table,
  later: (Text, Table),
  heading: F64,
  weather: Weather,
) -> Verdict {
  claim if succeeds and result is :holds(margin) and 0.0 <= heading < 360.0 {
    every from in 0..results.grid.headings.size {
      every to in 0..results.grid.headings.size {
        if circle.is_between(results.grid.headings, from, to, heading) {
          every wind in [weather.wind, weather.wind + margin.extra_wind] {
            nothing_failed(results, from, Weather { ..weather, wind })
              and nothing_failed(results, to, Weather { ..weather, wind })
          }
        }
      }
    }
  }

  display = delivered(index, name, results, later)
  proof allowed_is_safe(results, weather)
  proof neighbors_are_unique(display.grid.headings, results.grid.headings, heading)
  prove if 0.0 <= heading < 360.0 and circle.place_of(display.grid, heading) returns some(place) {
    circle.is_between(display.grid.headings, place.before, place.after, heading)
  }

  display.verdict(name, heading, weather)
}

// The ship is only said to hold at a heading that was simulated, or between two that are less than
// 30.05° apart.
pub fn no_distant_heading_is_approved(
  index: Index,
  name: Str,
  heading: F64,
  weather: Weather,
) -> Verdict {
  spec runs = index.grid.headings
  claim if succeeds and result is :holds(_) and 0.0 <= heading < 360.0 {
    any from in runs {
      any to in runs {
        if from <= to {
          from <= heading <= to and to - from < 30.05
        } else {
          (from <= heading or heading <= to) and to + 360.0 - from < 30.05
        }
      }
    }
  }

  index.verdict(name, heading, weather)
}

// No heading is recommended at which a run failed, even if the wind rises by its margin.
pub fn no_failure_is_recommended(
  index: Index,
  name: Str,
  results: Table,
  later: (Text, Table),
  weather: Weather,
) -> List<Choice>? {
  claim if succeeds and result is some(choices) {
    every choice in choices {
      any at, heading in results.grid.headings {
        choice.heading == heading
          and every wind in [weather.wind, weather.wind + choice.margin.extra_wind] {
            nothing_failed(results, at, Weather { ..weather, wind })
          }
      }
    }
  }

  proof allowed_is_safe(results, weather)
  delivered(index, name, results, later).best_headings(name, weather)
}

// No capability is lost: a run's own heading and weather hold, unless it or a milder run failed.
pub fn no_sound_pass_is_lost(
  index: Index,
  name: Str,
  results: Table,
  later: (Text, Table),
  cell: Cell,
) -> Verdict {
  claim if succeeds and nothing_failed(results, cell.heading, results.grid.weather_at(cell)) {
    result is :holds(_)
  }

  (heading, weather) = (results.grid.headings[cell.heading], results.grid.weather_at(cell))
  display = delivered(index, name, results, later)
  proof safe_is_allowed(results, cell)
  proof grids.axis_rises(display.grid.headings)
  prove display.grid.headings[cell.heading] == heading
  display.verdict(name, heading, weather)
}

// ---- 2. Worse weather, and weather beyond the grid ----

spec fn is_no_milder(worse: Weather, weather: Weather) -> Bool {
  worse.wind >= weather.wind and worse.current >= weather.current and worse.wave >= weather.wave
}

// A ship that loses position does so in all worse weather, however far beyond the grid that is.
pub proof fn alarm_stays_on(
  index: Index,
  name: Text,
  results: Table,
  heading: F64,
  weather: Weather,
  worse: Weather,
) {
  require index.stores(name, results), is_no_milder(worse, weather)
  claim if index.verdict(name, heading, weather) returns :loses_position
      and index.verdict(name, heading, worse) returns later {
    later is :loses_position
  }

  // A height that's too low for the wind stays too low.
  holdfast.heights_never_rise(index, name, results)
}

// A case that a list names as losing position is still named in all worse weather.
pub proof fn losing_case_stays_named(
  index: Index,
  names: [Text],
  name: Text,
  results: Table,
  heading: F64,
  weather: Weather,
  worse: Weather,
) {
  require index.stores(name, results), is_no_milder(worse, weather)
  claim if index.worst_verdict(names, heading, weather) returns :loses_position(losing)
      and index.worst_verdict(names, heading, worse) returns later {
    if losing.has(name) {
      later is :loses_position(still_losing) and still_losing.has(name)
    }
  }

  holdfast.heights_never_rise(index, name, results)
}

// Weather beyond the grid is never approved, and has no margin, sector or advice.
pub proof fn nothing_beyond_the_grid_is_approved(
  index: Index,
  names: [Text],
  name: Text,
  heading: F64,
  weather: Weather,
  enough: F64,
) {
  require index.grid.is_exceeded_by(weather)
  claim if index.verdict(name, heading, weather) returns verdict { verdict is not :holds(_) }
  claim if index.worst_verdict(names, heading, weather) returns worst { worst is not :holds(_) }
  claim if index.safe_sector(names, heading, weather) returns outlook { is_refusal(outlook) }
  claim if index.safe_sector_with_enough(names, heading, weather, enough) returns outlook {
    is_refusal(outlook)
  }
}

spec fn is_refusal(outlook: Outlook) -> Bool {
  outlook.verdict is not :holds(_) and outlook.sector is none and outlook.advice is none
}

// ---- 3. A list, against each of its cases ----

// The worst case agrees with each listed case's own verdict. If it holds, so does that case, with
// at least as much margin, and with the same if it's named.
pub proof fn worst_case_covers_each_case(
  index: Index,
  names: [Text],
  name: Text,
  heading: F64,
  weather: Weather,
) {
  require names.has(name)
  claim if index.worst_verdict(names, heading, weather) returns worst
      and index.verdict(name, heading, weather) returns alone {
    match (worst, alone) {
      (:holds(least), :holds(own)) => least.margin.wind_limit <= own.wind_limit
        and (least.margin.wind_limit == own.wind_limit)
          == (least.margin.is_top_of_grid or least.limiting_cases.has(name))
      (:loses_position(losing), :holds(_)) => not losing.has(name)
      (:loses_position(losing), :not_simulated) =>
        index.grid.is_exceeded_by(weather) and not losing.has(name)
      (:loses_position(losing), :loses_position) => losing.has(name)
      (:not_simulated, :not_simulated) => true
      else => false
    }
  }

  grids.axis_rises(index.grid.winds)
}

// No capability is lost: the ship only loses position or margin by a case that's listed.
pub proof fn worst_case_is_a_listed_case(
  index: Index,
  names: [Text],
  heading: F64,
  weather: Weather,
) {
  claim if index.worst_verdict(names, heading, weather) returns worst {
    match worst {
      :holds(least) => (least.margin.is_top_of_grid or least.limiting_cases.size > 0)
        and every name in least.limiting_cases { names.has(name) }
      :loses_position(losing) => losing.size > 0 and every name in losing { names.has(name) }
      :not_simulated => true
    }
  }
}

// The worst-case best headings are just the grid's that hold, each as its verdict gives it.
pub proof fn worst_best_headings_are_those_that_hold(
  index: Index,
  names: [Text],
  at: Size,
  weather: Weather,
) {
  require at < index.grid.headings.size

  spec heading = index.grid.headings[at]
  claim if index.worst_best_headings(names, weather) returns some(choices)
      and index.worst_verdict(names, heading, weather) returns verdict {
    (verdict is :holds(_)) == choices.any(choice => choice.heading == heading)
      and every choice in choices {
        if choice.heading == heading {
          verdict is :holds(worst) and worst.margin.wind_limit == choice.worst.margin.wind_limit
        }
      }
  }

  grids.axis_rises(index.grid.headings)
  holdfast.run_is_judged_alone(index, names, at, weather)
}

// ---- 4. The sector and the advice, against the verdicts ----

// The safe sector's verdict is the worst-case one, and names the same cases as losing position.
pub proof fn sector_starts_from_the_verdict(
  index: Index,
  names: [Text],
  heading: F64,
  weather: Weather,
) {
  claim if index.safe_sector(names, heading, weather) returns outlook
      and index.worst_verdict(names, heading, weather) returns verdict {
    match (outlook.verdict, verdict) {
      (:holds(shown), :holds(worst)) => shown.margin.wind_limit == worst.margin.wind_limit
      (:loses_position(shown), :loses_position(losing)) => every name: Text {
        shown.has(name) == losing.has(name)
      }
      (:not_simulated, :not_simulated) => true
      else => false
    }
  }
}

// Each listed case holds at every heading in the sector.
pub proof fn whole_sector_holds(
  index: Index,
  names: [Text],
  name: Text,
  heading: F64,
  other: F64,
  weather: Weather,
) {
  require names.has(name), 0.0 <= heading < 360.0
  claim if index.safe_sector(names, heading, weather) returns outlook
      and index.verdict(name, other, weather) returns verdict {
    if outlook.sector is some(sector) and turning.is_inside(sector, other) { verdict is :holds(_) }
  }

  holdfast.clear_heading_holds(index, names, name, other, weather)
}

// No wider arc holds: past either end, the ship holds nowhere before the grid's next heading.
pub proof fn no_wider_sector_holds(
  index: Index,
  names: [Text],
  heading: F64,
  other: F64,
  weather: Weather,
) {
  require 0.0 <= heading < 360.0
  claim if index.safe_sector(names, heading, weather) returns outlook
      and index.worst_verdict(names, other, weather) returns verdict {
    if outlook.sector is some(sector) and turning.is_beside(sector, index.grid.headings, other) {
      verdict is not :holds(_)
    }
  }

  neighbors_are_unique(index.grid.headings, index.grid.headings, other)
}

// At each heading on an advised turn, every listed case holds, up to at least the ship's limit now.
// That's so with or without a figure for enough.
pub proof fn no_turn_makes_things_worse(
  index: Index,
  names: [Text],
  name: Text,
  heading: F64,
  other: F64,
  weather: Weather,
  enough: F64?,
) {
  require names.has(name), 0.0 <= heading < 360.0
  claim if advised(index, names, heading, weather, enough) returns outlook
      and index.verdict(name, other, weather) returns verdict {
    if outlook.advice is some(:turn(turn))
        and turning.is_swept(heading, turn.degrees, turn.to.heading, other) {
      outlook.verdict is :holds(now)
        and verdict is :holds(margin)
        and margin.wind_limit >= now.margin.wind_limit
    }
  }

  holdfast.clear_heading_holds(index, names, name, other, weather)
}

fn advised(index: Index, names: [Text], heading: F64, weather: Weather, enough: F64?) -> Outlook {
  figure = enough else return index.safe_sector(names, heading, weather)
  index.safe_sector_with_enough(names, heading, weather, figure)
}

// ---- 5. A figure for enough ----

// A ship is never told to turn when its worst-case verdict already has enough wind to spare, which
// is at least the figure less 10⁻⁹.
pub proof fn enough_means_stay(
  index: Index,
  names: [Text],
  heading: F64,
  weather: Weather,
  enough: F64,
) {
  claim if index.safe_sector_with_enough(names, heading, weather, enough) returns outlook
      and index.worst_verdict(names, heading, weather) returns :holds(now) {
    if now.margin.extra_wind >= enough - 1e-9 { outlook.advice is some(:stay) }
  }
}

// The verdict and the sector don't depend on the figure.
pub proof fn figure_only_changes_the_advice(
  index: Index,
  names: [Text],
  heading: F64,
  weather: Weather,
  enough: F64,
) {
  claim if index.safe_sector_with_enough(names, heading, weather, enough) returns outlook
      and index.safe_sector(names, heading, weather) returns usual {
    identical(outlook.verdict, usual.verdict) and identical(outlook.sector, usual.sector)
  }
}

// The advice leaves the ship with enough, or else it's the same as with no figure.
pub proof fn advice_gives_enough_or_is_the_usual(
  index: Index,
  names: [Text],
  heading: F64,
  weather: Weather,
  enough: F64,
) {
  claim if index.safe_sector_with_enough(names, heading, weather, enough) returns outlook
      and index.safe_sector(names, heading, weather) returns usual {
    identical(outlook.advice, usual.advice) or match (outlook.advice, outlook.verdict) {
      (some(:turn(turn)), _) => turn.to.worst.margin.extra_wind >= enough - 1e-9
      (some(:stay), :holds(now)) => now.margin.extra_wind >= enough - 1e-9
      else => false
    }
  }
}

// Indexes 2.4 billion results, checks every height after saving and loading them, and prints how
// long each call takes.

import holdfast { Cell, Choice, Grid, Index, Outlook, Table, Verdict, Weather, WorstVerdict }
import random
import cursor/low_bits
import /demo/vessel { Thrust }

const case_count = 32

// Every listed case holds in this weather at every heading, so no call stops at the verdict.
const mild = Weather { wind: 5.0, current: 0.5, wave: 2.0 }

// The first figure is met at every heading, the second at some and the third at none.
const figures = [0.0, 20.0, 50.0]

fn main() {
  grid = Grid.new(axis(360, 1.0), axis(101, 0.5), axis(51, 0.05), axis(41, 0.25))
  names = List.filled_by(case_count, i => "case {i}")
  built = build(grid, names)

  (saved, saving) = timed(() => built.to_bytes())
  (index, loading) = timed(() => Index.from_bytes(saved))
  Console.print("to_bytes: {saving}, from_bytes: {loading}")
  raw_size = grid.cell_count() * case_count / 8
  Console.print("{raw_size.with_commas()} bytes became {saved.size.with_commas()}")
  if saved.size * 50 > raw_size { panic("the index has grown") }

  for i, name in names { check_limits(index, name, thrust_in(i)) }
  check_worst_limits(index, names)
  check_enough(index, names)
  check_storm(index, names)
  check_worst_table(grid)

  time_questions(index, names)
  time_list_questions(index, names)
  time_advice(index, names)
}

// Returns the work's result, and how long it took.
fn timed<T: Owned, E>(work: fn() -> T fails E) -> (T, Duration) fails E {
  start = Clock.monotonic()
  done = work()
  (done, Clock.monotonic() - start)
}

fn axis(count: Size, step: F64) -> List<F64> { List.filled_by(count, i => F64(i) * step) }

fn thrust_in(failure_case: Int) -> Thrust {
  Thrust { surge: 900.0 - 15.0 * F64(failure_case), sway: 800.0 - 16.0 * F64(failure_case) }
}

fn passing_winds(grid: Grid, thrust: Thrust, heading: F64, current: F64, wave: F64) -> Size {
  limit = vessel.squared_wind_limit(thrust, heading, current, wave)
  grid.winds.partition_point(wind => wind * wind <= limit)
}

fn build(grid: Grid, names: [Text]) -> Index {
  var index = Index.new(grid), spent = 0s
  for i, name in names {
    results = simulate_all(grid, thrust_in(i))
    (_, adding) = timed(() => index.add(name, results, stray => fail stray))
    spent += adding
  }

  Console.print("add: {spent} for {(grid.cell_count() * names.size).with_commas()} results")
  index
}

fn simulate_all(grid: Grid, thrust: Thrust) -> Table {
  var writer = low_bits.Writer.new()
  for heading in grid.headings {
    for wave in grid.waves {
      for current in grid.currents {
        passes = passing_winds(grid, thrust, heading, current, wave)
        for at in 0..passes by 32 { writer.put(-1, min(passes - at, 32)) }
        for at in passes..grid.winds.size by 32 { writer.put(0, min(grid.winds.size - at, 32)) }
      }
    }
  }

  Table.from_bits(grid, writer.finish())
}

fn check_limits(index: Index, name: Str, thrust: Thrust) {
  grid = index.grid
  for wave in grid.waves {
    for current in grid.currents {
      var expected = List<(F64, F64)>()
      for heading in grid.headings {
        passes = passing_winds(grid, thrust, heading, current, wave)
        if passes > 0 { expected.push((heading, grid.winds[passes - 1])) }
      }

      expected.sort_by(((_, limit)) => -limit)
      choices =
        index.best_headings(name, Weather { wind: 0.0, current, wave }) else panic("off the grid")
      if choices.map(choice => (choice.heading, choice.margin.wind_limit)) != expected {
        panic("{name} has wrong limits at current {current} and wave {wave}")
      }
    }
  }
}

// Each case has less thrust than the one before, so the last one's limits are the worst case's.
fn check_worst_limits(index: Index, names: [Text]) {
  weakest = names[names.size - 1]
  for wave in index.grid.waves {
    for current in index.grid.currents {
      weather = Weather { wind: 0.0, current, wave }
      choices = index.worst_best_headings(names, weather) else panic("off the grid")
      limits =
        choices.map(choice => Choice { heading: choice.heading, margin: choice.worst.margin })
      if index.best_headings(weakest, weather) != limits {
        panic("the worst case has wrong limits at current {current} and wave {wave}")
      }
    }
  }
}

fn check_enough(index: Index, names: [Text]) {
  for enough in figures {
    var rng = random.new(3), turns = 0, gains = 0
    for _ in 0..5_000 {
      outlook = index.safe_sector_with_enough(names, 360.0 * rng.float(), mild, enough)
      if (outlook.advice else panic("the ship should hold")) is :turn(turn) {
        turns += 1
        gains += Int(turn.to.worst.margin.extra_wind >= enough - 1e-9)
      }
    }

    if gains != (if enough == 20.0 { turns } else { 0 }) { panic("a turn has the wrong margin") }
    if (turns == 0) != (enough == 0.0) { panic("the wrong ships were told to turn") }
  }
}

// In a wind beyond the grid, just the cases that fail in its strongest one lose position. Each
// heading is written a turn and a hair away from the grid's.
fn check_storm(index: Index, names: [Text]) {
  grid = index.grid
  for heading in grid.headings {
    for current in grid.currents {
      (written, weather) = (heading - 360.0 - 1e-10, Weather { wind: 1e300, current, wave: 2.0 })
      var losing = List<Text>()
      for i, name in names {
        loses = passing_winds(grid, thrust_in(i), heading, current, weather.wave) < grid.winds.size
        if loses { losing.push(name) }
        expected: Verdict = if loses { :loses_position } else { :not_simulated }
        if index.verdict(name, written, weather) != expected {
          panic("{name} is wrong at {heading}°")
        }
      }

      verdict: WorstVerdict = if losing.is_empty() {
        :not_simulated
      } else {
        :loses_position(losing)
      }

      if index.worst_verdict(names, written, weather) != verdict
          or index.safe_sector(names, written, weather) != Outlook { verdict } {
        panic("the worst case is wrong at {heading}°")
      }
    }
  }
}

// Only a flat calm fails, so every other cell is a stray pass.
fn check_worst_table(grid: Grid) {
  var results = Table.from_bits(grid, List.filled(grid.cell_count() / 8, u8(0xff)))
  for heading in 0..grid.headings.size {
    results.set(Cell { heading, wind: 0, current: 0, wave: 0 }, passes: false)
  }

  var index = Index.new(grid), strays = 0
  (_, spent) = timed(() => index.add("worst", results, _ => { strays += 1 }))
  Console.print("add: {spent} with {strays.with_commas()} stray passes")
  if strays != grid.cell_count() - grid.headings.size { panic("a stray pass wasn't reported") }
}

data Question { failure_case: Size, heading: F64, weather: Weather }

fn random_questions(count: Size) -> List<Question> {
  var rng = random.new(1)
  List.filled_by(count, _ => Question {
    failure_case: rng.below(case_count),
    heading: 360.0 * rng.float(),
    weather: Weather {
      wind: 30.0 * rng.float(),
      current: 2.5 * rng.float(),
      wave: 10.0 * rng.float(),
    },
  })
}

// Prints how long the questions take. `ask` counts something in each answer, so that none is
// skipped.
fn time_each<E>(call: Str, counted: Str, questions: [Question], ask: fn(Question) -> Int fails E)
    fails E {
  (total, spent) = timed(() => questions.sum(ask))
  Console.print("{call}: {spent} for {questions.size.with_commas()}, with {total} {counted}")
}

fn time_questions(index: Index, names: [Text]) {
  questions = random_questions(1_000_000)
  time_each("verdict", "holding", questions, asked => {
    Int(index.verdict(names[asked.failure_case], asked.heading, asked.weather) is :holds(_))
  })

  time_each("best_headings", "listed", questions[..100_000], asked => {
    (index.best_headings(names[asked.failure_case], asked.weather) else panic("off the grid")).size
  })
}

// Lists every case, and times ranking each of them for comparison.
fn time_list_questions(index: Index, names: [Text]) {
  questions = random_questions(5_000)
  time_each("worst_verdict", "holding", questions, asked => {
    Int(index.worst_verdict(names, asked.heading, asked.weather) is :holds(_))
  })

  time_each("worst_best_headings", "listed", questions, asked => {
    (index.worst_best_headings(names, asked.weather) else panic("off the grid")).size
  })

  time_each("best_headings for each", "listed", questions, asked => {
    names.sum(name => (index.best_headings(name, asked.weather) else panic("off the grid")).size)
  })
}

fn time_advice(index: Index, names: [Text]) {
  questions = random_questions(5_000)
  time_each("safe_sector", "turns", questions, asked => {
    Int(advises_turn(index.safe_sector(names, asked.heading, mild)))
  })

  for enough in figures {
    time_each("{enough} as enough", "turns", questions, asked => {
      Int(advises_turn(index.safe_sector_with_enough(names, asked.heading, mild, enough)))
    })
  }
}

fn advises_turn(outlook: Outlook) -> Bool {
  (outlook.advice else panic("the ship should hold")) is :turn(_)
}

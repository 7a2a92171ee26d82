// The advice for a ship that says how much wind to spare is enough.

import holdfast {
  Advice, BadEnough, BadReading, Grid, Index, NoCases, Outlook, Sector, Table, UnknownCase,
}
import random
import /src/helpers { spaced }
import ./asking { expect_plain_outlook, limited, outlook, turn, wind_of }
import ./ships {
  Bump, bumpy_ship, index_of, index_with, one_case, random_list, random_ship, random_weather,
}

const both: List<Text> = ["port", "starboard"]

fn working_ship() -> Index {
  index_with(spaced(12, 30.0), [
    ("port", [40, 40, 30, 20, 10, 10, 10, 10, 20, 20, 30, 40]),
    ("starboard", [40, 30, 30, 20, 20, 10, 10, 10, 10, 20, 30, 30]),
  ])
}

test "a ship that has enough is told to stay" {
  index = working_ship()
  expect outlook(index, 60.0, enough: none).advice == turn(-60.0, 0.0, limited(40.0, []))
  expect outlook(index, 60.0, enough: each(10.0, 15.0)).advice == Advice.stay
  expect outlook(index, 90.0, enough: each(0.0, -0.0)).advice == Advice.stay
}

test "the figure doesn't change the sector" {
  (index, heading) = (working_ship(), each(60.0, 90.0))
  expect outlook(index, heading, enough: none).sector == Sector.arc(270.0, 90.0)
  expect outlook(index, heading, enough: each(0.0, 10.0, 15.0)).sector == Sector.arc(270.0, 90.0)
}

test "the turn stops at the nearest heading that has enough" {
  (index, worst) = (working_ship(), limited(30.0, both))
  expect worst.margin.extra_wind == 15.0
  expect outlook(index, 90.0, enough: 10.0).advice == turn(-30.0, 60.0, worst)
  expect outlook(index, each(75.0, 435.0), enough: 10.0).advice == turn(-15.0, 60.0, worst)
  expect outlook(index, 270.0, enough: 10.0).advice == turn(30.0, 300.0, worst)
}

test "exactly the figure is enough" {
  index = working_ship()
  expect outlook(index, 90.0, enough: 15.0).advice == turn(-30.0, 60.0, limited(30.0, both))
  expect outlook(index, 90.0, enough: 16.0).advice == turn(-90.0, 0.0, limited(40.0, []))
}

// As floats, 20 - 15.3 is a hair under 4.7, and so are the other margins that should be enough
// here.
test "a ship that has exactly enough, in decimals, is told to stay" {
  index = one_case([20, 20, 20, 20, 20, 20, 40, 20, 20, 20, 20, 20])
  found = outlook(index, 0.0, enough: 4.7, wind: 15.3)
  expect found.verdict == :holds(limited(20.0, ["pod"], wind: 15.3))
  expect found.advice == Advice.stay
  expect outlook(index, 0.0, enough: 4.700001, wind: 15.3).advice
    == turn(180.0, 180.0, limited(40.0, [], wind: 15.3))
}

test "a limit of 8.2 in a wind of 3.2 has 5 to spare" {
  grid = Grid.new(spaced(12, 30.0), [8.2, 40.0], [0.0], [0.0])
  results = Table.filled_by(grid, (heading, weather) => heading == 180.0 or weather.wind == 8.2)
  expect outlook(index_of(results), 0.0, enough: 5.0, wind: 3.2).advice == Advice.stay
}

test "the turn stops at a heading that has exactly enough, in decimals" {
  index = one_case([20, 30, 40, 20, 20, 20, 20, 20, 20, 20, 20, 20])
  expect outlook(index, 0.0, enough: 13.9, wind: 16.1).advice
    == turn(30.0, 30.0, limited(30.0, ["pod"], wind: 16.1))
}

test "if no heading has enough, the advice is for the highest limit" {
  index = working_ship()
  expect outlook(index, 90.0, enough: 30.0).advice == turn(-90.0, 0.0, limited(40.0, []))
  expect outlook(index, 0.0, enough: 30.0).advice == Advice.stay
}

test "there's still only a verdict where the ship doesn't hold" {
  index = working_ship()
  expect outlook(index, 120.0, enough: 10.0) == Outlook { verdict: :loses_position(["port"]) }
  expect outlook(index, 0.0, enough: 10.0, wind: 50.0) == Outlook { verdict: :not_simulated }
}

test "a figure that's negative or not finite is refused, in any weather" {
  enough = each(-1.0, F64.infinity(), -F64.infinity(), F64.nan())
  expect outlook(working_ship(), 0.0, enough, wind: each(15.0, 50.0)) fails BadEnough {}
  expect BadEnough {}.text() == "the wind to spare that's enough has to be finite and not negative"
}

test "a bad list or a broken reading is refused too, after the figure" {
  (index, now) = (working_ship(), wind_of(15.0))
  expect index.safe_sector_with_enough([], 0.0, now, 10.0) fails NoCases {}
  expect index.safe_sector_with_enough(["aft"], 0.0, now, 10.0) fails UnknownCase { name: "aft" }
  expect outlook(index, 0.0, enough: 10.0, wind: -1.0) fails BadReading { axis: :wind }
  expect index.safe_sector_with_enough([], 0.0, wind_of(-1.0), -1.0) fails BadEnough {}
}

// This stops compiling if `safe_sector` gains a failure.
fn without_figure(index: Index) -> Outlook fails NoCases | UnknownCase | BadReading {
  index.safe_sector(both, 0.0, wind_of(15.0))
}

test "a caller that gives no figure has no new failure to handle" {
  expect without_figure(working_ship()).advice == Advice.stay
}

// In these, 60° is the nearest heading that has enough, and 30° bars the short way there. The ship
// loses position at 30° in a wind of 15, and only has a lower limit there in a wind of 5.
test "a farther heading is advised if the nearest is past a worse one" {
  (index, wind) = (one_case([20, 10, 40, 20, 20, 20, 20, 20, 20, 30, 20, 20]), each(15.0, 5.0))
  expect outlook(index, 0.0, enough: 30.0 - wind, wind).advice
    == turn(-90.0, 270.0, limited(30.0, ["pod"], wind))
}

test "the turn for enough goes the long way if it has to" {
  (index, wind) = (one_case([20, 10, 30, 20, 20, 20, 20, 20, 20, 20, 20, 20]), each(15.0, 5.0))
  expect outlook(index, 0.0, enough: 30.0 - wind, wind).advice
    == turn(-300.0, 60.0, limited(30.0, ["pod"], wind))
}

test "if no heading that has enough can be reached, the advice is for the highest that can" {
  wind = each(15.0, 5.0)
  index = one_case([20, 10, 40, 10, 20, 20, 20, 20, 20, 30, 20, 20])
  expect outlook(index, 0.0, enough: 40.0 - wind, wind).advice
    == turn(-90.0, 270.0, limited(30.0, ["pod"], wind))
  expect outlook(index, 270.0, enough: 40.0 - wind, wind).advice == Advice.stay
}

test "the turn for enough never crosses a gap that isn't simulated" {
  index = index_with([0.0, 45.0, 300.0, 330.0], [("pod", [20, 40, 30, 20])])
  expect outlook(index, 0.0, enough: 10.0).advice == turn(-60.0, 300.0, limited(30.0, ["pod"]))
}

// This is the limit that README.md gives. From 30°, the way to 120° passes a lower limit at 90°.
test "advice that's asked for part of the way round may drop the turn" {
  index = one_case([20, 30, 30, 20, 40, 10, 10, 10, 10, 10, 10, 10])
  expect outlook(index, 0.0, enough: 20.0).advice == turn(120.0, 120.0, limited(40.0, []))
  expect outlook(index, 30.0, enough: 20.0).advice == Advice.stay
  expect outlook(index, 61.0, enough: 20.0).advice == turn(59.0, 120.0, limited(40.0, []))
}

test "the advice for enough matches the plain version" (seed: u32) {
  var rng = random.new(seed)
  index = random_ship(edit rng)
  for _ in 0..10 {
    (names, weather) = (random_list(index, edit rng), random_weather(edit rng))
    (heading, enough) = (3.75 * F64(rng.below(288) - 96), F64(rng.below(11)) / 2.0)
    expect_plain_outlook(index, names, heading, weather, enough)
  }
}

test "a few peaks and dips match the plain version, from every side" (bumps: [Bump; 4]) {
  (index, wind, enough) = (bumpy_ship(bumps), each(5.0, 15.0), each(15.0, 25.0))
  for heading in spaced(24, 15.0) {
    expect_plain_outlook(index, ["pod"], heading, wind_of(wind), enough)
  }
}

// The ship's limit is `limit` at 30°, lower at 0° and higher at 60°.
fn rising_ship(limit: F64) -> Index {
  grid = Grid.new([0.0, 30.0, 60.0], [0.75 * limit, limit, 2.0 * limit], [0.0], [0.0])
  results = Table.filled_by(
    grid,
    (heading, weather) => weather.wind
      <= grid.winds[(heading / 30.0).to_int() else panic("off the grid")],
  )
  index_of(results)
}

fn advised_heading(index: Index, heading: F64, enough: F64, wind: F64) -> F64 {
  advice = outlook(index, heading, enough, wind).advice else panic("the ship should hold")
  if advice is :turn(found) { found.to.heading } else { heading }
}

// In some of these winds, the margin is a step short of the plain difference.
test "the margin that's shown is enough for a figure up to 10⁻⁹ higher, and no more" {
  index = rising_ship(each(0.3, 0.9, 20.3))
  for hundredths in 0..75 {
    wind = index.grid.winds[1] * F64(hundredths) / 100.0
    :holds(shown) = index.verdict("pod", 30.0, wind_of(wind)) else panic("the ship should hold")
    for heading in [0.0, 30.0] {
      expect advised_heading(index, heading, shown.extra_wind, wind) == 30.0
      expect advised_heading(index, heading, shown.extra_wind + 0.9999e-9, wind) == 30.0
      expect advised_heading(index, heading, shown.extra_wind + 1.0001e-9, wind) == 60.0
    }
  }
}

type Hundredths = Int where 1 <= it <= 20_000

// The margin at 30° is worked out in whole hundredths, so it's known without any rounding.
test "any margin in decimals is enough for itself, and not for a millionth more" (
  limit: Hundredths,
) {
  index = rising_ship(F64(limit) / 100.0)
  for hundredths in 0..3 * limit / 4 by 37 {
    (wind, enough) = (F64(hundredths) / 100.0, F64(limit - hundredths) / 100.0)
    for heading in [0.0, 30.0] {
      expect advised_heading(index, heading, enough, wind) == 30.0
      expect advised_heading(index, heading, enough + 1e-6, wind) == 60.0
    }
  }
}

test "a margin may be just 10⁻⁹ short of the figure" {
  expect advised_heading(rising_ship(0.3), 30.0, enough: 0.2, wind: 0.1) == 30.0

  // The margin is exactly 10⁻⁹, and the float after 2 × 10⁻⁹ is too much for it.
  tiny = rising_ship(1e-9)
  expect advised_heading(tiny, 30.0, enough: 2e-9, wind: 0.0) == 30.0
  expect advised_heading(tiny, 30.0, enough: 2e-9.nextafter(1.0), wind: 0.0) == 60.0
}

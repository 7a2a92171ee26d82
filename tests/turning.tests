// The safe sector, and the advice on where to turn.

import holdfast { Advice, BadReading, NoCases, Outlook, Sector, UnknownCase }
import random
import /src/helpers { spaced }
import ./asking { at_the_top, expect_plain_outlook, holds, judged, limited, outlook, turn, wind_of }
import ./ships {
  Bump, all_passing, all_three, bumpy_ship, damaged_ship, index_with, one_case, random_list,
  random_ship, random_weather,
}

test "sectors, worked by hand" {
  index = damaged_ship()
  for heading in [45.0, 405.0, 310.0, 0.0, 300.0, 60.0] {
    expect outlook(index, heading).sector == Sector.arc(300.0, 60.0)
  }

  expect outlook(index, 180.0).sector == Sector.arc(150.0, 210.0)
  expect outlook(index, 60.0, wind: 5.0).sector == Sector.whole_circle
}

test "there's only a verdict where the ship doesn't hold" {
  expect outlook(damaged_ship(), 75.0) == Outlook { verdict: :loses_position(["port"]) }
  expect outlook(damaged_ship(), 0.0, wind: 50.0)
    == Outlook { verdict: :loses_position(["port", "starboard"]) }
  expect outlook(damaged_ship(), 180.0, wind: 50.0) == Outlook { verdict: :not_simulated }
  expect outlook(all_passing(spaced(20, 10.0)), 270.0) == Outlook { verdict: :not_simulated }
}

test "a gap that isn't simulated ends the sector" {
  expect outlook(all_passing(spaced(20, 10.0)), 105.0).sector == Sector.arc(0.0, 190.0)
  expect outlook(all_passing([10.0, 339.96]), 5.0).sector == Sector.arc(339.96, 10.0)
  expect outlook(all_passing([10.0, 339.94]), 10.0).sector == Sector.arc(10.0, 10.0)
  expect outlook(all_passing([123.0]), 123.0).sector == Sector.arc(123.0, 123.0)
}

test "every heading of the grid holding doesn't make a whole circle" {
  index = all_passing(spaced(12, 30.0).filter(heading => heading != 120.0))
  expect outlook(index, each(0.0, 90.0, 150.0, 345.0)).sector == Sector.arc(150.0, 90.0)
}

test "advice, worked by hand" {
  (index, at_north) = (damaged_ship(), limited(30.0, ["port", "starboard"]))
  for heading in [45.0, 405.0, -315.0] {
    expect outlook(index, heading).advice == turn(-45.0, 0.0, at_north)
  }

  expect outlook(index, 310.0).advice == turn(50.0, 0.0, at_north)
  expect outlook(index, 0.0).advice == Advice.stay
  expect outlook(index, 180.0).advice == Advice.stay
  expect index.safe_sector(["starboard", "port", "starboard"], 45.0, wind_of(15.0))
    == outlook(index, 45.0)
}

test "a turn never passes a lower limit, even where the ship would hold" {
  index = damaged_ship()
  expect outlook(index, 60.0, wind: 5.0).advice
    == turn(-60.0, 0.0, limited(30.0, ["port", "starboard"], wind: 5.0))
  expect outlook(index, 90.0, wind: 5.0).advice == turn(90.0, 180.0, limited(40.0, [], wind: 5.0))
  expect outlook(index, 0.0, wind: 5.0).advice == Advice.stay
}

test "the advised heading can be the very edge of the sector" {
  index = one_case([20, 30, 30, 20, 40, 10, 10, 10, 10, 10, 10, 10])
  expect outlook(index, 0.0).sector == Sector.arc(0.0, 120.0)
  expect outlook(index, 0.0).advice == turn(120.0, 120.0, limited(40.0, []))
  expect judged(index, 120.0) == at_the_top
  expect judged(index, 119.9) == holds(5.0, 20.0)
  expect judged(index, 120.1) == :loses_position
}

test "the turn goes the long way if the short way is barred" {
  found = outlook(one_case([20, 10, 40, 20, 20, 20, 20, 20, 20, 20, 20, 20]), 0.0)
  expect found.sector == Sector.arc(60.0, 0.0)
  expect found.advice == turn(-300.0, 60.0, limited(40.0, []))
}

test "a turn never crosses a gap that isn't simulated" {
  expect outlook(all_passing(spaced(20, 10.0)), 105.0).advice == Advice.stay

  found = outlook(index_with(spaced(4, 90.0), [("pod", [20, 40, 40, 40])]), 0.0)
  expect found.sector == Sector.arc(0.0, 0.0)
  expect found.advice == Advice.stay
}

test "a bad list or a broken reading gets no sector" {
  (index, weather) = (damaged_ship(), wind_of(each(15.0, 50.0)))
  expect index.safe_sector([], 90.0, weather) fails NoCases {}
  expect index.safe_sector(["port", "stern"], 90.0, weather) fails UnknownCase { name: "stern" }
  expect index.safe_sector(all_three, F64.nan(), weather) fails BadReading { axis: :heading }
  expect index.safe_sector(all_three, 90.0, wind_of(-1.0)) fails BadReading { axis: :wind }
}

test "the safe sector matches the plain version" (seed: u32) {
  var rng = random.new(seed)
  index = random_ship(edit rng)
  for _ in 0..10 {
    (names, weather) = (random_list(index, edit rng), random_weather(edit rng))
    expect_plain_outlook(index, names, 3.75 * F64(rng.below(288) - 96), weather)
  }
}

test "a few peaks and dips match the plain version, from every side" (bumps: [Bump; 4]) {
  index = bumpy_ship(bumps)
  for heading in spaced(24, 15.0) { expect_plain_outlook(index, ["pod"], heading, wind_of(15.0)) }
}

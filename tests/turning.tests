// The safe sector.

import holdfast { BadReading, Index, NoCases, Outlook, Sector, UnknownCase }
import random
import /src/helpers { spaced }
import ./plain_worst
import ./ships {
  all_three, damaged_ship, index_with, random_list, random_ship, random_weather, wind_of,
}

fn outlook(index: Index, heading: F64, wind: F64 = 15.0) -> Outlook {
  index.safe_sector(index.failure_cases(), heading, wind_of(wind))
}

fn all_passing(headings: [F64]) -> Index {
  index_with(headings, [("intact", List.filled(headings.size, 40))])
}

test "sectors, worked by hand" {
  index = damaged_ship()
  for heading in [45.0, 405.0, 310.0, 0.0, 300.0, 60.0] {
    expect outlook(index, heading).sector == Sector.arc(300.0, 60.0)
  }

  expect outlook(index, 180.0).sector == Sector.arc(150.0, 210.0)
  expect outlook(index, 60.0, wind: 5.0).sector == Sector.whole_circle
}

test "there's only a verdict where the ship doesn't hold" {
  expect outlook(damaged_ship(), 75.0) == Outlook { verdict: :loses_position(["port"]) }
  expect outlook(damaged_ship(), 0.0, wind: 50.0) == Outlook { verdict: :not_simulated }
  expect outlook(all_passing(spaced(20, 10.0)), 270.0) == Outlook { verdict: :not_simulated }
}

test "a gap that isn't simulated ends the sector" {
  expect outlook(all_passing(spaced(20, 10.0)), 105.0).sector == Sector.arc(0.0, 190.0)
  expect outlook(all_passing([10.0, 339.96]), 5.0).sector == Sector.arc(339.96, 10.0)
  expect outlook(all_passing([10.0, 339.94]), 10.0).sector == Sector.arc(10.0, 10.0)
  expect outlook(all_passing([123.0]), 123.0).sector == Sector.arc(123.0, 123.0)
}

test "every heading of the grid holding doesn't make a whole circle" {
  index = all_passing(spaced(12, 30.0).filter(heading => heading != 120.0))
  expect outlook(index, each(0.0, 90.0, 150.0, 345.0)).sector == Sector.arc(150.0, 90.0)
}

test "a bad list or a broken reading gets no sector" {
  (index, weather) = (damaged_ship(), wind_of(each(15.0, 50.0)))
  expect index.safe_sector([], 90.0, weather) fails NoCases {}
  expect index.safe_sector(["port", "stern"], 90.0, weather) fails UnknownCase { name: "stern" }
  expect index.safe_sector(all_three, F64.nan(), weather) fails BadReading { axis: :heading }
  expect index.safe_sector(all_three, 90.0, wind_of(-1.0)) fails BadReading { axis: :wind }
}

test "the safe sector matches the plain version" (seed: u32) {
  var rng = random.new(seed)
  index = random_ship(edit rng)
  for _ in 0..10 {
    (names, weather) = (random_list(index, edit rng), random_weather(edit rng))
    heading = 3.75 * F64(rng.below(288) - 96)
    expect index.safe_sector(names, heading, weather) == Outlook {
      verdict: plain_worst.verdict(index, names, heading, weather),
      sector: plain_worst.sector(index, names, heading, weather),
    }
  }
}

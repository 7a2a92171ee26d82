import holdfast { BadReading, Choice, NoCases, UnknownCase, WorstChoice }
import random
import ./asking { limited, wind_of }
import ./plain_worst
import ./ships { all_three, damaged_ship, index_with, random_list, random_ship, random_weather }

test "worst-case verdicts, worked by hand" {
  index = damaged_ship()
  names: List<Text> = if each(true, false) { all_three } else { ["starboard", "port", "starboard"] }
  now = wind_of(15.0)
  expect index.worst_verdict(names, 0.0, now) == :holds(limited(30.0, ["port", "starboard"]))
  expect index.worst_verdict(names, 345.0, now) == :holds(limited(20.0, ["starboard"]))
  expect index.worst_verdict(names, 180.0, now) == :holds(limited(40.0, []))
  expect index.worst_verdict(names, 75.0, now) == :loses_position(["port"])
  expect index.worst_verdict(names, 90.0, now) == :loses_position(["port"])
  expect index.worst_verdict(names, 60.0, wind_of(25.0)) == :loses_position(["port", "starboard"])
  expect index.worst_verdict(names, 0.0, wind_of(50.0)) == :loses_position(["port", "starboard"])
  expect index.worst_verdict(names, 180.0, wind_of(50.0)) == :not_simulated
}

test "a case that isn't listed has no effect" {
  expect damaged_ship().worst_verdict(["intact", "starboard"], 90.0, wind_of(15.0))
    == :holds(limited(20.0, ["starboard"]))
}

test "a case that loses position is named, even if another loses it by more" {
  expect damaged_ship().worst_verdict(all_three, 90.0, wind_of(25.0))
    == :loses_position(["port", "starboard"])
}

test "worst-case best headings, worked by hand" {
  index = damaged_ship()
  names: List<Text> = if each(true, false) { all_three } else { ["starboard", "port", "starboard"] }
  expect index.worst_best_headings(names, wind_of(15.0)) == [
    WorstChoice { heading: 180.0, worst: limited(40.0, []) },
    WorstChoice { heading: 0.0, worst: limited(30.0, ["port", "starboard"]) },
    WorstChoice { heading: 210.0, worst: limited(30.0, ["starboard"]) },
    WorstChoice { heading: 30.0, worst: limited(20.0, ["port"]) },
    WorstChoice { heading: 60.0, worst: limited(20.0, ["port", "starboard"]) },
    WorstChoice { heading: 150.0, worst: limited(20.0, ["starboard"]) },
    WorstChoice { heading: 300.0, worst: limited(20.0, ["port", "starboard"]) },
    WorstChoice { heading: 330.0, worst: limited(20.0, ["starboard"]) },
  ]

  expect index.worst_best_headings(names, wind_of(35.0))
    == [WorstChoice { heading: 180.0, worst: limited(40.0, [], wind: 35.0) }]
}

test "with one case listed, the best headings are that case's" {
  (index, weather) = (damaged_ship(), wind_of(15.0))
  choices = index.worst_best_headings(["port"], weather) else panic("off the grid")
  expect index.best_headings("port", weather)
    == choices.map(choice => Choice { heading: choice.heading, margin: choice.worst.margin })
}

test "weather beyond the grid differs from having no heading that holds" {
  index = index_with([0.0, 30.0], [("port", [40, 10]), ("starboard", [10, 40])])
  expect index.worst_best_headings(["port", "starboard"], wind_of(15.0)) == []
  expect damaged_ship().worst_best_headings(all_three, wind_of(50.0)) is none
}

test "a bad list is refused, even where the answer wouldn't depend on it" {
  (index, weather) = (damaged_ship(), wind_of(each(15.0, 50.0)))
  expect index.worst_verdict([], 90.0, weather) fails NoCases {}
  expect index.worst_verdict(["port", "stern"], 90.0, weather) fails UnknownCase { name: "stern" }
  expect index.worst_best_headings([], weather) fails NoCases {}
  expect index.worst_best_headings(["port", "stern"], weather) fails UnknownCase { name: "stern" }
}

test "the same unknown name is reported, whatever the list's order" {
  names: List<Text> = if each(true, false) { ["bow", "stern"] } else { ["stern", "bow"] }
  expect damaged_ship().worst_verdict(names, 0.0, wind_of(-1.0)) fails UnknownCase { name: "bow" }
}

test "a broken reading gets no worst-case answer" {
  index = damaged_ship()
  expect index.worst_verdict(all_three, 90.0, wind_of(-1.0)) fails BadReading { axis: :wind }
  expect index.worst_best_headings(all_three, wind_of(-1.0)) fails BadReading { axis: :wind }
  expect index.worst_verdict(all_three, F64.nan(), wind_of(50.0)) fails BadReading {
    axis: :heading,
  }
}

test "worst-case verdicts match the plain version" (seed: u32) {
  var rng = random.new(seed)
  index = random_ship(edit rng)
  for _ in 0..50 {
    (names, weather) = (random_list(index, edit rng), random_weather(edit rng))
    heading = 3.75 * F64(rng.below(288) - 96)
    expect index.worst_verdict(names, heading, weather)
      == plain_worst.verdict(index, names, heading, weather)
  }
}

test "worst-case best headings match the plain version" (seed: u32) {
  var rng = random.new(seed)
  index = random_ship(edit rng)
  for _ in 0..10 {
    (names, weather) = (random_list(index, edit rng), random_weather(edit rng))
    expect index.worst_best_headings(names, weather)
      == plain_worst.best_headings(index, names, weather)
  }
}

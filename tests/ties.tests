// The choice between two turns, one each way, that are about as long.

import holdfast { Outlook }
import ./asking { limited, outlook, turn }
import ./ships { Tenths, degrees, fiftieths, index_with, one_case }

test "of equal limits, the shorter turn wins, and then the one toward rising degrees" {
  index = one_case([20, 20, 30, 20, 20, 20, 20, 20, 20, 20, 30, 20])
  expect outlook(index, 0.0).advice == turn(60.0, 60.0, limited(30.0, ["pod"]))
  expect outlook(index, 350.0).advice == turn(-50.0, 300.0, limited(30.0, ["pod"]))

  astern = one_case([20, 20, 20, 20, 20, 20, 30, 20, 20, 20, 20, 20])
  expect outlook(astern, 0.0).advice == turn(180.0, 180.0, limited(30.0, ["pod"]))
}

// Both neighbors are 10 + 2^-49 degrees from the ship. Adding 360 first would lose that fraction.
test "a tie across north isn't lost to rounding" {
  heading = F64.from_bits((1023 - 49) << 52)
  ahead = 10.0 + 2.0 * heading
  index = index_with([heading, ahead, 350.0], [("pod", [20, 30, 30])])
  expect outlook(index, heading).advice == turn(10.0 + heading, ahead, limited(30.0, ["pod"]))
}

test "a tie isn't lost to the rounding of decimals" {
  index = index_with([0.0, 7.2, 352.8], [("pod", [20, 30, 30])])
  expect outlook(index, 0.0).advice == turn(7.2, 7.2, limited(30.0, ["pod"]))
}

test "of two equal headings with enough, the nearer wins, and then the one toward rising degrees" {
  index = one_case([20, 20, 30, 20, 20, 20, 20, 20, 20, 20, 30, 20])
  expect outlook(index, 0.0, enough: 10.0).advice == turn(60.0, 60.0, limited(30.0, ["pod"]))
  expect outlook(index, 350.0, enough: 10.0).advice == turn(-50.0, 300.0, limited(30.0, ["pod"]))
}

test "with a figure for enough, a higher limit only wins if it's as near" {
  index = one_case([20, 20, 30, 20, 20, 20, 20, 20, 20, 20, 40, 20])
  expect outlook(index, 0.0, enough: 10.0).advice == turn(-60.0, 300.0, limited(40.0, []))
  expect outlook(index, 10.0, enough: 10.0).advice == turn(50.0, 60.0, limited(30.0, ["pod"]))
  expect outlook(index, 10.0, enough: none).advice == turn(-70.0, 300.0, limited(40.0, []))
}

// As floats, 352.8° is a hair nearer to 0° than 7.2° is.
test "of two turns that are equally long in decimals, the higher limit wins" {
  index = fiftieths(20, [(7.2, 40), (352.8, 30)])
  expect outlook(index, 0.0, enough: 10.0).advice == turn(7.2, 7.2, limited(40.0, []))
  expect outlook(index, 359.999999, enough: 10.0).advice
    == turn(352.8 - 359.999999, 352.8, limited(30.0, ["pod"]))
}

test "if their limits are equal too, the one toward rising degrees wins" {
  (index, advice) = (fiftieths(20, [(7.2, 40), (352.8, 40)]), turn(7.2, 7.2, limited(40.0, [])))
  expect outlook(index, 0.0, enough: none).advice == advice
  expect outlook(index, 0.0, enough: 10.0).advice == advice
}

test "two turns the same way don't tie, however close they are" {
  beyond = 10.0000000005
  index = index_with([0.0, 10.0, beyond], [("pod", [20, 30, 40])])
  expect outlook(index, 0.0, enough: 10.0).advice == turn(10.0, 10.0, limited(30.0, ["pod"]))
  expect outlook(index, 0.0).advice == turn(beyond, beyond, limited(40.0, []))
}

type Step = Int where 1 <= it <= 300
type Steps = Int where 1 <= it <= 5

fn is_rising(found: Outlook) -> Bool {
  some(:turn(advised)) = found.advice else panic("the ship should turn")
  advised.degrees > 0.0
}

// The grid is laid out in tenths of a degree, the same on both sides of the ship, so the two turns
// are known to be equal. The rising one is then made `longer`. Only the two ends have enough.
test "turns tie just if they differ by less than 10⁻⁹°" (ship: Tenths, step: Step, steps: Steps) {
  (longer, is_tie) =
    each((0.0, true), (0.9e-9, true), (-0.9e-9, true), (1.1e-9, false), (-1.1e-9, false))
  (up, down) = each((30, 30), (30, 40), (40, 30))
  var runs: List<(F64, Int)> = [
    ((degrees(ship + steps * step) + longer).floor_mod(360.0), up),
    (degrees(ship - steps * step), down),
  ]

  for i in 1 - steps..steps { runs.push((degrees(ship + i * step), 20)) }
  runs.sort_by(((heading, _)) => heading)
  index =
    index_with(runs.map(((heading, _)) => heading), [("pod", runs.map(((_, limit)) => limit))])

  expect is_rising(outlook(index, degrees(ship)))
    == if up != down { up > down } else { is_tie or longer < 0.0 }
  expect is_rising(outlook(index, degrees(ship), enough: 10.0))
    == if is_tie { up >= down } else { longer < 0.0 }
}

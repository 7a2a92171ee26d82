// The choice between two turns, one each way, that are about as long.

import holdfast { Outlook }
import ./asking { wind_of }
import ./ships { Tenths, degrees, index_with }

type Step = Int where 1 <= it <= 300
type Steps = Int where 1 <= it <= 5

fn is_rising(outlook: Outlook) -> Bool {
  some(:turn(turn)) = outlook.advice else panic("the ship should turn")
  turn.degrees > 0.0
}

// The grid is laid out in tenths of a degree, the same on both sides of the ship, so the two turns
// are known to be equal. The rising one is then made `longer`. Only the two ends have enough.
test "turns tie just if they differ by less than 10⁻⁹°" (ship: Tenths, step: Step, steps: Steps) {
  (longer, is_tie) =
    each((0.0, true), (0.9e-9, true), (-0.9e-9, true), (1.1e-9, false), (-1.1e-9, false))
  (up, down) = each((30, 30), (30, 40), (40, 30))
  var runs: List<(F64, Int)> = [
    ((degrees(ship + steps * step) + longer).floor_mod(360.0), up),
    (degrees(ship - steps * step), down),
  ]

  for i in 1 - steps..steps { runs.push((degrees(ship + i * step), 20)) }
  runs.sort_by(((heading, _)) => heading)
  index =
    index_with(runs.map(((heading, _)) => heading), [("pod", runs.map(((_, limit)) => limit))])

  (heading, weather) = (degrees(ship), wind_of(15.0))
  expect is_rising(index.safe_sector(["pod"], heading, weather))
    == if up != down { up > down } else { is_tie or longer < 0.0 }
  expect is_rising(index.safe_sector_with_enough(["pod"], heading, weather, 10.0))
    == if is_tie { up >= down } else { longer < 0.0 }
}

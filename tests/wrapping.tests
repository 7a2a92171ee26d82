// Headings that are below 0°, or are 360° or more.

import holdfast { Advice, Index, Outlook, Sector, Verdict }
import ./ships { fiftieths, index_with, limited, wind_of }

fn judged(index: Index, heading: F64) -> Verdict { index.verdict("pod", heading, wind_of(15.0)) }

fn outlook(index: Index, heading: F64) -> Outlook {
  index.safe_sector(["pod"], heading, wind_of(15.0))
}

const at_the_top = Verdict.holds(limited(40.0, []).margin)

test "a heading of the grid's holds, however it's written" {
  (index, heading) = (fiftieths(10, [(7.2, 40)]), each(7.2, 367.2, 727.2, -352.8))
  expect judged(index, heading) == at_the_top
  expect outlook(index, heading) == Outlook {
    verdict: :holds(limited(40.0, [])),
    sector: Sector.arc(7.2, 7.2),
    advice: Advice.stay,
  }
}

test "a heading that's only near one of the grid's needs both neighbors" {
  expect judged(fiftieths(10, [(7.2, 40)]), each(367.200001, 7.199999999999989)) == :loses_position
}

test "a ship on the best heading isn't told to turn by a hair" {
  index = fiftieths(20, [(7.2, 40)])
  expect judged(index, 367.2) == at_the_top
  expect outlook(index, 367.2).advice == Advice.stay
}

test "a wrapped heading finds its run beside a wide gap, and across north" {
  index = index_with([0.0, 97.2], [("pod", [40, 40])])
  for heading in [457.2, -1e-12] { expect judged(index, heading) == at_the_top }
  for heading in [457.200001, -0.000001] { expect judged(index, heading) == :not_simulated }
}

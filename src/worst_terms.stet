// The terms in which the questions about a list make their claims. They speak of stored heights,
// and proved.stet ties them to what `verdict` says of each case.

part of holdfast

spec fn Index.is_list(self, names: [Text]) -> Bool {
  names.size > 0 and every name in names { @has_case(name) }
}

// How many of the grid's winds a case takes at one of its headings, in this current and these
// waves.
spec fn Index.height(self, name: Str, at: Int, levels: Levels) -> Int {
  chains = @cases.get(name) else return 0
  if levels.wave < chains.size { chains[levels.wave].height(at, levels.current) } else { 0 }
}

spec fn Index.height_between(self, name: Str, from: Int, to: Int, levels: Levels) -> Int {
  min(@height(name, from, levels), @height(name, to, levels))
}

// The lowest height of any listed case, at one of the grid's headings.
spec fn Index.worst_height(self, names: [Text], at: Int, levels: Levels) -> Int {
  claim every name in names { result <= @height(name, at, levels) }
  claim names.size == 0 or any name in names { result == @height(name, at, levels) }

  last = names.last() else return 0
  if names.size == 1 { return @height(last, at, levels) }
  min(@worst_height(names[..names.size - 1], at, levels), @height(last, at, levels))
}

// Whether `shown` has just the listed cases whose height is at most `most`, in the order that they
// were added and each once.
spec fn Index.are_named(
  self,
  shown: [Text],
  names: [Text],
  from: Int,
  to: Int,
  levels: Levels,
  most: Int,
) -> Bool {
  (every name in shown {
    names.has(name) and @height_between(name, from, to, levels) <= most
  })
    and (every name in names {
      @height_between(name, from, to, levels) > most or shown.has(name)
    })
    and @are_in_order(shown)
}

spec fn Index.are_in_order(self, shown: [Text]) -> Bool {
  every i in 1..shown.size {
    @cases.position(shown[i - 1]) is some(earlier)
      and @cases.position(shown[i]) is some(later)
      and earlier < later
  }
}

// Whether every listed case holds between two headings, and this is the lowest one's margin.
spec fn Index.is_worst_margin(
  self,
  shown: WorstMargin,
  names: [Text],
  from: Int,
  to: Int,
  levels: Levels,
  wind: F64,
) -> Bool {
  lowest = min(@worst_height(names, from, levels), @worst_height(names, to, levels))
  levels.wind < lowest
    and is_margin(shown.margin, @grid.winds, lowest, wind)
    and if shown.margin.is_top_of_grid {
      shown.limiting_cases.size == 0
    } else {
      @are_named(shown.limiting_cases, names, from, to, levels, lowest)
    }
}

// Whether this is the list's verdict. There's no situation in a wide gap.
spec fn Index.is_worst_verdict(
  self,
  shown: WorstVerdict,
  names: [Text],
  situation: Situation?,
) -> Bool {
  Situation { place, levels, wind } = situation else return shown is :not_simulated
  (from, to) = (place.before, place.after)
  match shown {
    :holds(worst) =>
      not levels.is_beyond_grid and @is_worst_margin(worst, names, from, to, levels, wind)
    :loses_position(losing) =>
      losing.size > 0 and @are_named(losing, names, from, to, levels, levels.wind)
    :not_simulated => levels.is_beyond_grid
      and every name in names { levels.wind < @height_between(name, from, to, levels) }
  }
}

// Whether each choice holds with its margin, and no heading at which every case holds is left out.
spec fn Index.are_worst_choices(
  self,
  choices: [WorstChoice],
  names: [Text],
  levels: Levels,
  wind: F64,
) -> Bool {
  (every choice in choices { @is_worst_choice(choice, names, levels, wind) })
    and every at, heading in @grid.headings {
      if levels.wind < @worst_height(names, at, levels) {
        any choice in choices { choice.heading == heading }
      }
    }
}

spec fn Index.is_worst_choice(
  self,
  choice: WorstChoice,
  names: [Text],
  levels: Levels,
  wind: F64,
) -> Bool {
  any at, heading in @grid.headings {
    choice.heading == heading and @is_worst_margin(choice.worst, names, at, at, levels, wind)
  }
}

// Whether a heading was simulated, and every listed case is at least `least` high on both sides of
// it.
spec fn Index.is_clear(self, names: [Text], heading: F64, levels: Levels, least: Int) -> Bool {
  every from in 0..@grid.headings.size {
    every to in 0..@grid.headings.size {
      if circle.is_between(@grid.headings, from, to, heading) {
        not circle.is_in_wide_gap(@grid.headings, from, to, heading)
          and @worst_height(names, from, levels) >= least
          and @worst_height(names, to, levels) >= least
      }
    }
  }
}

// Whether the sector has the ship in it, every listed case holds all over it, and some case doesn't
// just past either end.
spec fn Index.is_sector(self, sector: Sector, names: [Text], situation: Situation) -> Bool {
  Situation { place, levels, .. } = situation
  if 0.0 <= place.heading < 360.0 {
    turning.is_inside(sector, place.heading)
      and (if sector is :arc(from, to) { @grid.headings.has(from) and @grid.headings.has(to) })
      and (every other: F64 {
        if turning.is_inside(sector, other) { @is_clear(names, other, levels, levels.wind + 1) }
      })
      and every other: F64 {
        if turning.is_beside(sector, @grid.headings, other) {
          not @is_clear(names, other, levels, levels.wind + 1)
        }
      }
  }
}

// Whether a turn ends at a higher limit than the ship's, and passes no heading at which a listed
// case is lower than the worst is now.
spec fn Index.is_safe_gain(
  self,
  turn: Turn,
  names: [Text],
  situation: Situation,
  now: Margin,
) -> Bool {
  Situation { place, levels, wind } = situation
  least = min(@worst_height(names, place.before, levels), @worst_height(names, place.after, levels))
  @is_worst_choice(turn.to, names, levels, wind)
    and turn.to.worst.margin.wind_limit > now.wind_limit
    and every other: F64 {
      if 0.0 <= place.heading < 360.0
          and turning.is_swept(place.heading, turn.degrees, turn.to.heading, other) {
        @is_clear(names, other, levels, least)
      }
    }
}

// Whether this is right, whatever is enough.
spec fn Index.is_outlook(self, shown: Outlook, names: [Text], situation: Situation?) -> Bool {
  @is_worst_verdict(shown.verdict, names, situation)
    and if shown.verdict is :holds(now) and situation is some(here) {
      shown.sector is some(sector)
        and @is_sector(sector, names, here)
        and shown.advice is some(advice)
        and if advice is :turn(turn) { @is_safe_gain(turn, names, here, now.margin) }
    } else {
      shown.sector is none and shown.advice is none
    }
}

spec fn has_enough(verdict: WorstVerdict, enough: F64) -> Bool {
  verdict is :holds(worst) and worst.margin.extra_wind >= enough - 1e-9
}

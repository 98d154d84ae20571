// The terms that the claims about sewing are stated in. None of this is built.
part of sewing

// The gatherings follow each other from the title page, and none is too thick.
pub spec fn are_in_a_row(gatherings: [Gathering], max_sheets: Int) -> Bool {
  (every gathering in gatherings { 1 <= gathering.sheets <= max_sheets })
    and (if gatherings.size > 0 { gatherings[0].start == 0 })
    and every i in 1..gatherings.size {
      gatherings[i].start == gatherings[i - 1].start + 2 * gatherings[i - 1].sheets
    }
}

// The colophon is the last page of the last gathering.
pub spec fn Layout.fills_its_gatherings(self) -> Bool {
  @gatherings.last() is some(last)
    and last.start + 2 * last.sheets == @openings.size + 1
    and every it in @gatherings { it.start + 2 * it.sheets <= @openings.size + 1 }
}

pub spec fn Layout.has_two_page_paintings_at_middles(self) -> Bool {
  every i in 0..@openings.size {
    if @openings[i] is some(:across(_)) {
      (any it in @gatherings { it.start + it.sheets == i + 1 }) and every it in @gatherings {
        if it.start <= i + 1 <= it.start + 2 * it.sheets { it.start + it.sheets == i + 1 }
      }
    }
  }
}

// A middle is blank only if no painting is still to come, so none waits for a later one.
pub spec fn Layout.skips_no_middle(self) -> Bool {
  every gathering in @gatherings {
    middle = gathering.start + gathering.sheets - 1
    if 0 <= middle < @openings.size and @openings[middle] is none {
      every i in middle..@openings.size { @openings[i] is none }
    }
  }
}

// A run of blank openings leads to a two-page painting or to the colophon.
pub spec fn has_blanks_only_in_gaps(openings: [Opening?]) -> Bool {
  every i in 1..openings.size {
    if openings[i - 1] is none { openings[i] is none | some(:across(_)) }
  }
}

pub spec fn Layout.is_sewn(self, max_sheets: Int) -> Bool {
  are_in_a_row(@gatherings, max_sheets)
    and @fills_its_gatherings()
    and @has_two_page_paintings_at_middles()
    and @skips_no_middle()
    and has_blanks_only_in_gaps(@openings)
}

// What's true of a gathering at each step of filling it, when `from` openings came before it.
spec fn Filling.is_of(self, all: [Opening], from: Int, sheets: Int) -> Bool {
  0 <= from <= @placed <= all.size
    and @openings.filter_map(it => it) == all[from..@placed]
    and (if @openings.size == 0 { @placed == from })
    and (if @openings.first() is some(some(first)) { all.get(from) == first })
    and (every i in 0..@openings.size {
      if @openings[i] is some(:across(_)) { i + 1 == sheets }
    })
    and has_blanks_only_in_gaps(@openings)
    and (if @openings.last() is some(none) { all.get(@placed) is none | some(:across(_)) })
    and if sheets <= @openings.size and @openings[sheets - 1] is none {
      @placed == all.size and every i in sheets..@openings.size { @openings[i] is none }
    }
}

// This rules out an overflow.
spec fn has_small_totals(best: [Choice]) -> Bool {
  every i in 0..best.size {
    0 <= best[i].total_sheets <= 4 * (best.size - i)
      and 0 <= best[i].total_gaps <= 8 * (best.size - i)
  }
}

// Fits an album's openings into gatherings, which is the same for both editions.
//
// A `position` counts pairs of facing pages from the front cover, so position p has pages 2p and
// 2p + 1. The title page is at position 0.
part sewing_claims

import ./binding { Binding, Thickness }
import ./openings { Opening, lay_out }
import ./painting { Painting }

// Sheets that are nested and folded together. Its first page is at `start`, where it faces the last
// page of the gathering before.
pub data Gathering { start: Size, sheets: Size }

// The only position whose two pages are one piece of paper.
pub fn Gathering.middle(self) -> Size { @start + @sheets }

// The position of its last page.
pub fn Gathering.end(self) -> Size { @start + 2 * @sheets }

pub data Layout {
  // What's between the title page and the colophon, from position 1. A wholly blank opening is
  // none.
  openings: List<Opening?>,
  gatherings: List<Gathering> = [],  // Loose leaves have none.
}

// Gatherings are numbered from 1.
pub type Mark = begins(gathering: Int) | middle(gathering: Int)

pub fn Layout.mark_at(self, position: Size) -> Mark? {
  index = try @gatherings.find_where(it => position == it.start or position == it.middle())
  if position == @gatherings[index].start { :begins(index + 1) } else { :middle(index + 1) }
}

pub fn bind(paintings: [Painting], binding: Binding) -> Layout {
  // The openings keep their order and what's on them, and loose leaves have no others.
  claim result.openings.filter_map(it => it) == lay_out(paintings)
  claim every opening in lay_out(paintings) { result.openings.has(opening) }
  claim every it in result.openings {
    if it is some(opening) { lay_out(paintings).has(opening) }
  }

  claim if binding.max_sheets is some(limit) {
    result.is_sewn(limit)
  } else {
    result.gatherings.is_empty() and every opening in result.openings { opening is not none }
  }

  openings = lay_out(paintings)
  max_sheets = binding.max_sheets else return Layout { openings: openings.map(it => some(it)) }
  sew(openings, max_sheets)
}

fn sew(openings: [Opening], max_sheets: Thickness) -> Layout {
  claim terminates
  claim result.openings.filter_map(it => it) == openings
  claim result.is_sewn(max_sheets)

  choices = best_choices(openings, max_sheets)
  var layout = Layout { openings: [] }, placed = 0
  loop {
    // What's sewn so far has the openings that have been placed, in whole gatherings.
    invariant layout.openings.filter_map(it => it) == openings[..placed]
    invariant are_in_a_row(layout.gatherings, max_sheets)
    invariant layout.openings.size
      == if layout.gatherings.last() is some(last) { last.start + 2 * last.sheets } else { 0 }
    invariant every it in layout.gatherings { it.start + 2 * it.sheets <= layout.openings.size }
    invariant layout.has_two_page_paintings_at_middles()
    invariant every it in layout.gatherings {
      layout.openings[it.start + it.sheets - 1] is not none
    }

    invariant has_blanks_only_in_gaps(layout.openings)
    invariant if layout.openings.last() is some(none) { openings.get(placed) is some(:across(_)) }

    sheets = choices[placed].sheets
    filling = fill(openings, placed, sheets)
    layout.gatherings.push(Gathering { start: layout.openings.size, sheets })
    layout.openings.extend(filling.openings)
    if filling.has_colophon { return layout }
    placed = filling.placed
  }
}

// What one gathering takes.
data Filling {
  openings: List<Opening?>,  // from the position after its start
  placed: Size,              // how many of the album's openings have been placed by its end
  gaps: Size,                // its blank openings that have a painting still to come
  has_colophon: Bool,
}

// Each opening takes the first position that it can, and so does the colophon.
fn fill(openings: [Opening], placed: Size, sheets: Thickness) -> Filling {
  require placed <= openings.size
  claim result.is_of(openings, placed, sheets)
  claim result.openings.size == 2 * sheets - if result.has_colophon { 1 } else { 0 }
  claim if result.has_colophon { result.placed == openings.size } else { result.placed > placed }
  claim result.gaps <= 2 * sheets
  claim if result.openings.last() is some(none) and not result.has_colophon {
    result.placed < openings.size
  }

  var filling = Filling { openings: [], placed, gaps: 0, has_colophon: false }
  for step in 1..2 * sheets + 1 {
    invariant filling.is_of(openings, placed, sheets) and filling.gaps < step
    invariant if step > sheets and placed < openings.size { filling.placed > placed }
    invariant if step > 2 * sheets and placed == openings.size { filling.has_colophon }
    invariant filling.openings.size == step - if filling.has_colophon { 2 } else { 1 }
    invariant if filling.has_colophon { filling.placed == openings.size and step == 2 * sheets + 1 }
    invariant if filling.openings.last() is some(none)
        and not filling.has_colophon
        and step == 2 * sheets + 1 {
      filling.placed < openings.size
    }

    if filling.placed == openings.size {
      if step == 2 * sheets { filling.has_colophon = true } else { filling.openings.push(none) }
    } else if openings[filling.placed] is :across(_) and step != sheets {
      filling.openings.push(none)
      filling.gaps += 1
    } else {
      filling.openings.push(openings[filling.placed])
      filling.placed += 1
    }
  }

  filling
}

// A thickness for one gathering, and the totals from there to the colophon if the rest are the best
// that can follow it.
data Choice { sheets: Thickness, total_sheets: Int, total_gaps: Int }

// All that a gathering's choice depends on is how many openings came before it. Each gathering
// takes at least one of those that are left, so working from the back finds every best choice in
// one pass.
fn best_choices(openings: [Opening], max_sheets: Thickness) -> List<Choice> {
  claim result.size == openings.size + 1
  claim every choice in result { 1 <= choice.sheets <= max_sheets }

  // When only the colophon is left, it needs one sheet.
  var best = List.filled(openings.size + 1, Choice { sheets: 1, total_sheets: 1, total_gaps: 0 })
  for placed in reverse 0..openings.size {
    invariant has_small_totals(best)

    best[placed] = choice_of(openings, placed, 1, best)
    for sheets in 2..=max_sheets {
      invariant has_small_totals(best)

      thicker = choice_of(openings, placed, sheets, best)
      if thicker.cost() <= best[placed].cost() { best[placed] = thicker }
    }
  }

  best
}

fn choice_of(openings: [Opening], placed: Size, sheets: Thickness, best: [Choice]) -> Choice {
  filling = fill(openings, placed, sheets)
  if filling.has_colophon {
    return Choice { sheets, total_sheets: sheets, total_gaps: filling.gaps }
  }

  rest = best[filling.placed]
  Choice {
    sheets,
    total_sheets: sheets + rest.total_sheets,
    total_gaps: filling.gaps + rest.total_gaps,
  }
}

// The fewest pages come first, and then the fewest blank openings before the last painting.
fn Choice.cost(self) -> (Int, Int) { (@total_sheets, @total_gaps) }

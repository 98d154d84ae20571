// Fits an album's openings into gatherings, which is the same for both editions.
//
// A `position` counts pairs of facing pages from the front cover, so position p has pages 2p and
// 2p + 1. The title page is at position 0.
import ./binding { Binding }
import ./openings { Opening, lay_out }
import ./painting { Painting }

// Sheets that are nested and folded together. Its first page is at `start`, where it faces the last
// page of the gathering before.
pub data Gathering { start: Size, sheets: Size }

// The only position whose two pages are one piece of paper.
pub fn Gathering.middle(self) -> Size { @start + @sheets }

// The position of its last page.
pub fn Gathering.end(self) -> Size { @start + 2 * @sheets }

pub data Layout {
  // What's between the title page and the colophon, from position 1. A wholly blank opening is
  // none.
  openings: List<Opening?>,
  gatherings: List<Gathering> = [],  // Loose leaves have none.
}

// Gatherings are numbered from 1.
pub type Mark = begins(gathering: Int) | middle(gathering: Int)

pub fn Layout.mark_at(self, position: Size) -> Mark? {
  index = try @gatherings.find_where(it => position == it.start or position == it.middle())
  if position == @gatherings[index].start { :begins(index + 1) } else { :middle(index + 1) }
}

pub fn bind(paintings: [Painting], binding: Binding) -> Layout {
  openings = lay_out(paintings)
  max_sheets = binding.max_sheets else return Layout { openings: openings.map(it => some(it)) }
  sew(openings, best_choices(openings, max_sheets))
}

// `choices[n]` is for a gathering that starts when n openings have been placed.
fn sew(openings: [Opening], choices: [Choice]) -> Layout {
  var layout = Layout { openings: [] }, placed = 0
  loop {
    sheets = choices[placed].sheets
    filling = fill(openings, placed, sheets)
    layout.gatherings.push(Gathering { start: layout.openings.size, sheets })
    for index in filling.indexes { layout.openings.push(index.map(it => openings[it])) }
    if filling.has_colophon { return layout }
    placed = filling.placed
  }
}

// What one gathering takes.
data Filling {
  indexes: List<Size?>,  // which opening is at each position after its start, or none for a blank
  placed: Size,          // how many of the album's openings have been placed by its end
  gaps: Size,            // its blank openings that have a painting still to come
  has_colophon: Bool,
}

// Each opening takes the first position that it can, and so does the colophon.
fn fill(openings: [Opening], placed: Size, sheets: Size) -> Filling {
  var filling = Filling { indexes: [], placed, gaps: 0, has_colophon: false }
  for step in 1..=2 * sheets {
    if filling.placed == openings.size {
      if step == 2 * sheets { filling.has_colophon = true } else { filling.indexes.push(none) }
    } else if openings[filling.placed] is :across(_) and step != sheets {
      filling.indexes.push(none)
      filling.gaps += 1
    } else {
      filling.indexes.push(filling.placed)
      filling.placed += 1
    }
  }

  filling
}

// A thickness for one gathering, and the totals from there to the colophon if the rest are the best
// that can follow it.
data Choice { sheets: Size, total_sheets: Size, total_gaps: Size }

// All that a gathering's choice depends on is how many openings came before it. Each gathering
// takes at least one of those that are left, so working from the back finds every best choice in
// one pass.
fn best_choices(openings: [Opening], max_sheets: Size) -> List<Choice> {
  // When only the colophon is left, it needs one sheet.
  var best = List.filled(openings.size + 1, Choice { sheets: 1, total_sheets: 1, total_gaps: 0 })
  for placed in reverse 0..openings.size {
    best[placed] = choice_of(openings, placed, 1, best)
    for sheets in 2..=max_sheets {
      thicker = choice_of(openings, placed, sheets, best)
      if thicker.cost() <= best[placed].cost() { best[placed] = thicker }
    }
  }

  best
}

fn choice_of(openings: [Opening], placed: Size, sheets: Size, best: [Choice]) -> Choice {
  filling = fill(openings, placed, sheets)
  if filling.has_colophon {
    return Choice { sheets, total_sheets: sheets, total_gaps: filling.gaps }
  }

  rest = best[filling.placed]
  Choice {
    sheets,
    total_sheets: sheets + rest.total_sheets,
    total_gaps: filling.gaps + rest.total_gaps,
  }
}

// The fewest pages come first, and then the fewest blank openings before the last painting.
fn Choice.cost(self) -> (Size, Size) { (@total_sheets, @total_gaps) }

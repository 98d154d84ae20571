// How large an album is, which is the same in both editions, and whichever page a lone painting is
// on.
import ./binding { Binding }
import ./editions { Edition, LonePage, Spread, book }
import ./painting { Painting }
import ./sewing { bind }

pub data Extent { pages: Int, blanks: Int, gatherings: Int }

pub fn extent_of(paintings: [Painting], binding: Binding) -> Extent {
  spreads = book(paintings, binding, :odd, :english)
  Extent {
    pages: 2 * spreads.size - 2,  // The insides of the two covers aren't pages.
    blanks: spreads.count(it => it.left.is_blank()) + spreads.count(it => it.right.is_blank()),
    gatherings: bind(paintings, binding).gatherings.size,
  }
}

// The counts are true of every book that can be drawn. The gatherings come from `bind`, which knows
// of neither the edition nor the lone page.
pub proof fn counts_fit_each_book(
  paintings: [Painting],
  binding: Binding,
  lone_page: LonePage,
  edition: Edition,
) {
  require book(paintings, binding, :odd, :english) returns _
  require bind(paintings, binding) returns _, extent_of(paintings, binding) returns _
  require book(paintings, binding, lone_page, edition) returns _

  spec spreads = book(paintings, binding, lone_page, edition)
  claim extent_of(paintings, binding).pages == 2 * spreads.size - 2
  claim extent_of(paintings, binding).blanks == spreads.sum(it => blanks_in(it))

  counted = book(paintings, binding, :odd, :english)
  openings = bind(paintings, binding).openings
  prove every i in 0..openings.size { blanks_in(spreads[i + 1]) == blanks_in(counted[i + 1]) }
  prove every i in 1..openings.size + 1 { blanks_in(spreads[i]) == blanks_in(counted[i]) }
  blanks_add_up(spreads, counted)
}

proof fn blanks_add_up(spreads: [Spread], counted: [Spread]) {
  require spreads.size == counted.size
  require every i in 0..spreads.size { blanks_in(spreads[i]) == blanks_in(counted[i]) }
  claim spreads.sum(it => blanks_in(it))
    == counted.count(it => it.left.is_blank()) + counted.count(it => it.right.is_blank())

  if spreads.size > 0 { blanks_add_up(spreads[1..], counted[1..]) }
}

spec fn blanks_in(spread: Spread) -> Int {
  (if spread.left.face is :blank | :sewing_blank { 1 } else { 0 })
    + if spread.right.face is :blank | :sewing_blank { 1 } else { 0 }
}

// What it means to fold sheets into a book, and its lemmas. None of this is built.
part of sheets

// The pages of one gathering, as a reader comes to them. The back of a side's left page is the
// other side's right page. Folded with its inside in, a sheet has a leaf on each side of those
// within it, and an English reader begins with the left leaf, and a Persian reader with the right.
pub spec fn folded(sheets: [Sheet], edition: Edition) -> [Page] {
  Sheet { outside, inside } = sheets.first() else return []
  within = folded(sheets[1..], edition)
  match edition {
    :english => [outside.right, inside.left] + within + [inside.right, outside.left]
    :persian => [outside.left, inside.right] + within + [inside.left, outside.right]
  }
}

// The pages that the diagrams show, as a reader comes to them, from the inside of the front cover.
pub spec fn as_read(spreads: [Spread], edition: Edition) -> [Page] {
  range_list(0, 2 * spreads.size).map(i => {
    if (i % 2 == 0) == (edition is :english) { spreads[i / 2].left } else { spreads[i / 2].right }
  })
}

pub spec fn Sheet.has_across_its_inside(self, painting: Painting) -> Bool {
  @inside.left.face == :left_half(painting) and @inside.right.face == :right_half(painting)
}

pub spec fn is_fit_to_print(side: Spread, edition: Edition) -> Bool {
  (even, odd) = if edition is :english { (side.left, side.right) } else { (side.right, side.left) }
  side.keeps_halves_together() and even.number % 2 == 0 and odd.number % 2 == 1
}

spec fn are_sheets_of(
  sheets: [Sheet],
  gathering: Gathering,
  spreads: [Spread],
  edition: Edition,
) -> Bool {
  sheets.size == gathering.sheets and every depth in 0..sheets.size {
    sheets[depth] == sheet_of(gathering, depth, spreads, edition)
  }
}

// The sheets from `depth` inward make the pages between that sheet's lowest and highest.
proof fn folds_into_its_pages(
  sheets: [Sheet],
  gathering: Gathering,
  spreads: [Spread],
  edition: Edition,
  depth: Size,
) {
  require gathering.start + 2 * gathering.sheets < spreads.size, depth <= gathering.sheets
  require are_sheets_of(sheets, gathering, spreads, edition)
  claim folded(sheets[depth..], edition)
    == as_read(spreads, edition)[
      2 * (gathering.start + depth) + 1..2 * (gathering.start + 2 * gathering.sheets - depth) + 1
    ]

  if depth < gathering.sheets {
    folds_into_its_pages(sheets, gathering, spreads, edition, depth + 1)
  }
}

spec fn has_halves_only_at_its_middle(gathering: Gathering, spreads: [Spread]) -> Bool {
  every i in gathering.start..gathering.start + 2 * gathering.sheets + 1 {
    i == gathering.start + gathering.sheets
      or (stands_by_itself(spreads[i].left.face) and stands_by_itself(spreads[i].right.face))
  }
}

proof fn halves_are_at_middles(
  paintings: [Painting],
  binding: Binding,
  lone_page: LonePage,
  edition: Edition,
) {
  require book(paintings, binding, lone_page, edition) returns _, bind(paintings, binding) returns _

  spec spreads = book(paintings, binding, lone_page, edition)
  spec gatherings = bind(paintings, binding).gatherings
  claim every gathering in gatherings { has_halves_only_at_its_middle(gathering, spreads) }
  claim every painting in paintings {
    if binding is not :loose and painting.span is :two_pages {
      any it in gatherings {
        spreads[it.start + it.sheets].left.face == :left_half(painting)
          and spreads[it.start + it.sheets].right.face == :right_half(painting)
      }
    }
  }
}

proof fn are_fit_to_print(
  sheets: [Sheet],
  gathering: Gathering,
  spreads: [Spread],
  edition: Edition,
) {
  require gathering.start + 2 * gathering.sheets < spreads.size
  require are_sheets_of(sheets, gathering, spreads, edition)
  require has_halves_only_at_its_middle(gathering, spreads)
  require every spread in spreads { is_fit_to_print(spread, edition) }
  claim every sheet in sheets {
    is_fit_to_print(sheet.outside, edition) and is_fit_to_print(sheet.inside, edition)
  }
}

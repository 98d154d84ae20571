// The sheets that a sewn edition is printed on. Each is folded once, to make four pages.
part sheets_claims

import ./binding { Binding }
import ./editions { Edition, LonePage, Page, Spread, book, stands_by_itself }
import ./painting { Painting }
import ./sewing { Gathering, bind }

// Each side is as it's seen when the sheet lies unfolded, with that side up.
pub data Sheet { outside: Spread, inside: Spread }

// There's a list for each gathering, from the front of the book, and each has its outermost sheet
// first. Loose leaves have none.
pub fn impose(
  paintings: [Painting],
  binding: Binding,
  lone_page: LonePage,
  edition: Edition,
) -> List<List<Sheet>> {
  spec shown = book(paintings, binding, lone_page, edition)
  spec pages = as_read(shown, edition)

  // They're the gatherings that the diagrams mark.
  claim result.map(sheets => sheets.size)
    == bind(paintings, binding).gatherings.map(it => it.sheets)

  // Folded and nested, they make just what the diagrams have between the covers, with each page
  // once.
  claim if binding is not :loose {
    result.flat_map(sheets => folded(sheets, edition)) == pages[1..pages.size - 1]
  }

  claim every i, page in result.flat_map(sheets => folded(sheets, edition)) { page.number == i + 1 }

  // A two-page painting is on one side of one sheet, with each half where it belongs.
  claim every painting in paintings {
    if binding is not :loose and painting.span is :two_pages {
      any sheets in result {
        any sheet in sheets { sheet.has_across_its_inside(painting) }
      }
    }
  }

  // No half is printed anywhere else, and the even page is on the side that it has in the book.
  claim every sheets in result {
    every sheet in sheets {
      is_fit_to_print(sheet.outside, edition) and is_fit_to_print(sheet.inside, edition)
    }
  }

  spreads = book(paintings, binding, lone_page, edition)
  layout = bind(paintings, binding)
  proof halves_are_at_middles(paintings, binding, lone_page, edition)
  var imposed = List<List<Sheet>>()
  for at, gathering in layout.gatherings {
    invariant imposed.size == at
    invariant every i in 0..at {
      imposed[i][layout.gatherings[i].sheets - 1].inside == spreads[layout.gatherings[i].middle()]
    }

    invariant imposed.flat_map(sheets => folded(sheets, edition))
      == pages[1..if at == 0 { 1 } else { 2 * layout.gatherings[at - 1].end() + 1 }]

    sheets = List.filled_by(gathering.sheets, depth => sheet_of(gathering, depth, spreads, edition))
    proof folds_into_its_pages(sheets, gathering, spreads, edition, 0)
    proof are_fit_to_print(sheets, gathering, spreads, edition)
    imposed.push(sheets)
  }

  imposed
}

// `depth` is how many sheets are outside this one.
fn sheet_of(gathering: Gathering, depth: Size, spreads: [Spread], edition: Edition) -> Sheet {
  (front, back) = (gathering.start + depth, gathering.end() - depth)
  Sheet {
    outside: side_of(spreads[back], spreads[front], edition),
    inside: side_of(spreads[front + 1], spreads[back - 1], edition),
  }
}

// The even page of one spread, and the odd page of another. Each stays on the side that it has in
// the book.
fn side_of(with_even: Spread, with_odd: Spread, edition: Edition) -> Spread {
  match edition {
    :english => Spread { left: with_even.left, right: with_odd.right }
    :persian => Spread { left: with_odd.left, right: with_even.right }
  }
}

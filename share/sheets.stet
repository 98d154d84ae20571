// The sheets that a sewn edition is printed on. Each is folded once, to make four pages.
import ./binding { Binding }
import ./editions { Edition, Spread, book }
import ./painting { Painting }
import ./sewing { Gathering, bind }

// Each side is as it's seen when the sheet lies unfolded, with that side up.
pub data Sheet { outside: Spread, inside: Spread }

// There's a list for each gathering, from the front of the book, and each has its outermost sheet
// first. Loose leaves have none.
pub fn impose(paintings: [Painting], binding: Binding, edition: Edition) -> List<List<Sheet>> {
  spreads = book(paintings, binding, edition)
  bind(paintings, binding).gatherings.map(gathering => sheets_of(gathering, spreads, edition))
}

fn sheets_of(gathering: Gathering, spreads: [Spread], edition: Edition) -> List<Sheet> {
  List.filled_by(gathering.sheets, depth => {
    (front, back) = (gathering.start + depth, gathering.end() - depth)
    Sheet {
      outside: side_of(spreads[back], spreads[front], edition),
      inside: side_of(spreads[front + 1], spreads[back - 1], edition),
    }
  })
}

// The even page of one spread, and the odd page of another. Each stays on the side that it has in
// the book.
fn side_of(with_even: Spread, with_odd: Spread, edition: Edition) -> Spread {
  match edition {
    :english => Spread { left: with_even.left, right: with_odd.right }
    :persian => Spread { left: with_odd.left, right: with_even.right }
  }
}

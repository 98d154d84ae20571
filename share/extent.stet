// How large an album is, which is the same in both editions.
import ./binding { Binding }
import ./editions { book }
import ./painting { Painting }
import ./sewing { bind }

pub data Extent { pages: Int, blanks: Int, gatherings: Int }

pub fn extent_of(paintings: [Painting], binding: Binding) -> Extent {
  spreads = book(paintings, binding, :odd, :english)
  Extent {
    pages: 2 * spreads.size - 2,  // The insides of the two covers aren't pages.
    blanks: spreads.count(it => it.left.is_blank()) + spreads.count(it => it.right.is_blank()),
    gatherings: bind(paintings, binding).gatherings.size,
  }
}

// The two printed books. They have the same openings and page numbers, but the Persian one is read
// from right to left, so its pages change sides. The halves of a two-page painting don't.
part editions_claims

import ./binding { Binding }
import ./openings { Opening }
import ./painting { Painting }
import ./sewing { bind }

pub type Edition = english | persian

// Which page of its opening a painting is on, if it faces a blank. `Album.lone_page` decides.
pub type LonePage = even | odd

pub type Face =
  | inside_cover
  | title_page
  | colophon
  | blank
  | sewing_blank  // one of a wholly blank opening
  | whole(Painting)
  | left_half(Painting)
  | right_half(Painting)

// The inside of the front cover counts as page 0.
pub data Page { number: Int, face: Face }

pub fn Page.is_blank(self) -> Bool { @face is :blank | :sewing_blank }

// What a reader sees when the book lies open in front of them.
pub data Spread { left: Page, right: Page }

// The spreads, from the front cover to the back.
pub fn book(
  paintings: [Painting],
  binding: Binding,
  lone_page: LonePage,
  edition: Edition,
) -> List<Spread> {
  // Between its ends, the book has the openings and nothing else.
  spec openings = bind(paintings, binding).openings
  claim result.size == openings.size + 2
  claim every i in 0..openings.size {
    result[i + 1] == spread_of(openings[i], lone_page, edition, i + 1)
  }

  claim result[0] == in_reading_order(edition, 0, :inside_cover, :title_page)
  claim result[openings.size + 1]
    == in_reading_order(edition, openings.size + 1, :colophon, :inside_cover)
  claim every spread in result { spread.keeps_halves_together() }
  claim every spread in result {
    is_right_if_lone(spread.left, spread.right, lone_page)
      and is_right_if_lone(spread.right, spread.left, lone_page)
  }

  // A two-page painting is really there, with each half on its own side.
  claim every painting in paintings {
    if painting.span is :two_pages {
      any spread in result {
        spread.left.face == :left_half(painting) and spread.right.face == :right_half(painting)
      }
    }
  }

  // Pages are numbered from the right in Persian, and from the left in English.
  claim every i in 0..result.size {
    (result[i].left.number, result[i].right.number)
      == if edition is :english { (2 * i, 2 * i + 1) } else { (2 * i + 1, 2 * i) }
  }

  var spreads: List<Spread> = [in_reading_order(edition, 0, :inside_cover, :title_page)]
  for opening in bind(paintings, binding).openings {
    spreads.push(spread_of(opening, lone_page, edition, spreads.size))
  }

  spreads.push(in_reading_order(edition, spreads.size, :colophon, :inside_cover))
  spreads
}

// `position` counts spreads from the front cover, so the first opening has 1. With no opening, both
// pages are blank.
pub fn spread_of(
  opening: Opening?,
  lone_page: LonePage,
  edition: Edition,
  position: Size,
) -> Spread {
  spec earlier = if edition is :english { result.left } else { result.right }
  spec later = if edition is :english { result.right } else { result.left }

  // The side that a reader comes to first has the painting that the master put first.
  claim if opening is some(:pair(first, second)) {
    earlier.face == :whole(first) and later.face == :whole(second)
  }

  claim if opening is some(:beside_blank(painting)) {
    if lone_page is :odd {
      earlier.face is :blank and later.face == :whole(painting)
    } else {
      earlier.face == :whole(painting) and later.face is :blank
    }
  }

  filled = opening else return in_reading_order(edition, position, :sewing_blank, :sewing_blank)
  match filled {
    :pair(first, second) => in_reading_order(edition, position, :whole(first), :whole(second))
    :beside_blank(painting) => match lone_page {
      :even => in_reading_order(edition, position, :whole(painting), :blank)
      :odd => in_reading_order(edition, position, :blank, :whole(painting))
    }
    // A Persian reader comes to the right half first.
    :across(painting) => match edition {
      :english => in_reading_order(edition, position, :left_half(painting), :right_half(painting))
      :persian => in_reading_order(edition, position, :right_half(painting), :left_half(painting))
    }
  }
}

fn in_reading_order(edition: Edition, position: Size, first: Face, second: Face) -> Spread {
  earlier = Page { number: 2 * position, face: first }
  later = Page { number: 2 * position + 1, face: second }
  match edition {
    :english => Spread { left: earlier, right: later }
    :persian => Spread { left: later, right: earlier }
  }
}

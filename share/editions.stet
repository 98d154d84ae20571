// The two printed books. They have the same openings and page numbers, but the Persian one is read
// from right to left, so its pages change sides. The halves of a two-page painting don't.
import ./binding { Binding }
import ./openings { Opening }
import ./painting { Painting }
import ./sewing { bind }

pub type Edition = english | persian

// Which page of its opening a painting is on, if it faces a blank. `Album.lone_page` decides.
pub type LonePage = even | odd

pub type Face =
  | inside_cover
  | title_page
  | colophon
  | blank
  | sewing_blank  // one of a wholly blank opening
  | whole(Painting)
  | left_half(Painting)
  | right_half(Painting)

// The inside of the front cover counts as page 0.
pub data Page { number: Int, face: Face }

pub fn Page.is_blank(self) -> Bool { @face is :blank | :sewing_blank }

// What a reader sees when the book lies open in front of them.
pub data Spread { left: Page, right: Page }

// The spreads, from the front cover to the back.
pub fn book(
  paintings: [Painting],
  binding: Binding,
  lone_page: LonePage,
  edition: Edition,
) -> List<Spread> {
  // Between its ends, the book has the openings and nothing else.
  spec openings = bind(paintings, binding).openings
  claim result.size == openings.size + 2
  claim every i in 0..openings.size {
    result[i + 1] == spread_of(openings[i], lone_page, edition, i + 1)
  }

  claim result[0] == in_reading_order(edition, 0, :inside_cover, :title_page)
  claim result[openings.size + 1]
    == in_reading_order(edition, openings.size + 1, :colophon, :inside_cover)
  claim every spread in result { spread.keeps_halves_together() }
  claim every spread in result {
    is_right_if_lone(spread.left, spread.right, lone_page)
      and is_right_if_lone(spread.right, spread.left, lone_page)
  }

  // A two-page painting is really there, with each half on its own side.
  claim every painting in paintings {
    if painting.span is :two_pages {
      any spread in result {
        spread.left.face == :left_half(painting) and spread.right.face == :right_half(painting)
      }
    }
  }

  // Pages are numbered from the right in Persian, and from the left in English.
  claim every i in 0..result.size {
    (result[i].left.number, result[i].right.number)
      == if edition is :english { (2 * i, 2 * i + 1) } else { (2 * i + 1, 2 * i) }
  }

  var spreads: List<Spread> = [in_reading_order(edition, 0, :inside_cover, :title_page)]
  for opening in bind(paintings, binding).openings {
    spreads.push(spread_of(opening, lone_page, edition, spreads.size))
  }

  spreads.push(in_reading_order(edition, spreads.size, :colophon, :inside_cover))
  spreads
}

// `position` counts spreads from the front cover, so the first opening has 1. With no opening, both
// pages are blank.
pub fn spread_of(
  opening: Opening?,
  lone_page: LonePage,
  edition: Edition,
  position: Size,
) -> Spread {
  spec earlier = if edition is :english { result.left } else { result.right }
  spec later = if edition is :english { result.right } else { result.left }

  // The side that a reader comes to first has the painting that the master put first.
  claim if opening is some(:pair(first, second)) {
    earlier.face == :whole(first) and later.face == :whole(second)
  }

  claim if opening is some(:beside_blank(painting)) {
    if lone_page is :odd {
      earlier.face is :blank and later.face == :whole(painting)
    } else {
      earlier.face == :whole(painting) and later.face is :blank
    }
  }

  filled = opening else return in_reading_order(edition, position, :sewing_blank, :sewing_blank)
  match filled {
    :pair(first, second) => in_reading_order(edition, position, :whole(first), :whole(second))
    :beside_blank(painting) => match lone_page {
      :even => in_reading_order(edition, position, :whole(painting), :blank)
      :odd => in_reading_order(edition, position, :blank, :whole(painting))
    }
    // A Persian reader comes to the right half first.
    :across(painting) => match edition {
      :english => in_reading_order(edition, position, :left_half(painting), :right_half(painting))
      :persian => in_reading_order(edition, position, :right_half(painting), :left_half(painting))
    }
  }
}

fn in_reading_order(edition: Edition, position: Size, first: Face, second: Face) -> Spread {
  earlier = Page { number: 2 * position, face: first }
  later = Page { number: 2 * position + 1, face: second }
  match edition {
    :english => Spread { left: earlier, right: later }
    :persian => Spread { left: later, right: earlier }
  }
}

// No half is on the wrong side or opposite anything but its other half, and no two-page painting is
// squeezed onto one page.
pub spec fn Spread.keeps_halves_together(self) -> Bool {
  match (@left.face, @right.face) {
    (:left_half(painting), :right_half(other)) => painting == other and painting.span is :two_pages
    (left, right) => stands_by_itself(left) and stands_by_itself(right)
  }
}

pub spec fn stands_by_itself(face: Face) -> Bool {
  match face {
    :left_half(_) | :right_half(_) => false
    :whole(painting) => painting.span is not :two_pages
    else => true
  }
}

// A one-page painting with no neighbor is on the page that was asked for, and faces a plain blank.
pub spec fn is_right_if_lone(page: Page, opposite: Page, lone_page: LonePage) -> Bool {
  if page.face is :whole(_) and opposite.face is not :whole(_) {
    opposite.face is :blank and (page.number % 2 == 1) == (lone_page is :odd)
  }
}

// A lone painting changes places with its blank, and nothing else moves.
pub proof fn only_lone_paintings_move(opening: Opening?, edition: Edition, position: Size) {
  spec even = spread_of(opening, :even, edition, position)
  spec odd = spread_of(opening, :odd, edition, position)
  claim if opening is some(:beside_blank(_)) {
    odd.left == Page { ..even.left, face: even.right.face }
      and odd.right == Page { ..even.right, face: even.left.face }
  } else {
    odd == even
  }
}

// The Persian edition is the English one in a mirror, apart from the two-page paintings, which are
// just as they are in English. So each painting faces the same thing in both.
pub proof fn editions_agree(opening: Opening?, lone_page: LonePage, position: Size) {
  spec english = spread_of(opening, lone_page, :english, position)
  spec persian = spread_of(opening, lone_page, :persian, position)
  claim if opening is some(:across(_)) {
    persian.left.face == english.left.face and persian.right.face == english.right.face
  } else {
    persian.left == english.right and persian.right == english.left
  }
}

// So a page number means the same painting, whichever edition someone is holding.
pub proof fn editions_have_the_same_pages(
  paintings: [Painting],
  binding: Binding,
  lone_page: LonePage,
) {
  require bind(paintings, binding) returns _
  require book(paintings, binding, lone_page, :english) returns _
  require book(paintings, binding, lone_page, :persian) returns _

  spec english = book(paintings, binding, lone_page, :english)
  spec persian = book(paintings, binding, lone_page, :persian)
  claim english.size == persian.size
  claim every i in 0..english.size {
    are_alike(english[i].left, persian[i].right) and are_alike(english[i].right, persian[i].left)
  }
}

spec fn are_alike(page: Page, other: Page) -> Bool {
  page.number == other.number and match page.face {
    :left_half(painting) => other.face == :right_half(painting)
    :right_half(painting) => other.face == :left_half(painting)
    else => other.face == page.face
  }
}

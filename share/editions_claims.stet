// The terms that the claims about the books are stated in, and the proofs that compare two books.
// None of this is built.
part of editions

// No half is on the wrong side or opposite anything but its other half, and no two-page painting is
// squeezed onto one page.
pub spec fn Spread.keeps_halves_together(self) -> Bool {
  match (@left.face, @right.face) {
    (:left_half(painting), :right_half(other)) => painting == other and painting.span is :two_pages
    (left, right) => stands_by_itself(left) and stands_by_itself(right)
  }
}

pub spec fn stands_by_itself(face: Face) -> Bool {
  match face {
    :left_half(_) | :right_half(_) => false
    :whole(painting) => painting.span is not :two_pages
    else => true
  }
}

// A one-page painting with no neighbor is on the page that was asked for, and faces a plain blank.
pub spec fn is_right_if_lone(page: Page, opposite: Page, lone_page: LonePage) -> Bool {
  if page.face is :whole(_) and opposite.face is not :whole(_) {
    opposite.face is :blank and (page.number % 2 == 1) == (lone_page is :odd)
  }
}

// A lone painting changes places with its blank, and nothing else moves.
pub proof fn only_lone_paintings_move(opening: Opening?, edition: Edition, position: Size) {
  spec even = spread_of(opening, :even, edition, position)
  spec odd = spread_of(opening, :odd, edition, position)
  claim if opening is some(:beside_blank(_)) {
    odd.left == Page { ..even.left, face: even.right.face }
      and odd.right == Page { ..even.right, face: even.left.face }
  } else {
    odd == even
  }
}

// The Persian edition is the English one in a mirror, apart from the two-page paintings, which are
// just as they are in English. So each painting faces the same thing in both.
pub proof fn editions_agree(opening: Opening?, lone_page: LonePage, position: Size) {
  spec english = spread_of(opening, lone_page, :english, position)
  spec persian = spread_of(opening, lone_page, :persian, position)
  claim if opening is some(:across(_)) {
    persian.left.face == english.left.face and persian.right.face == english.right.face
  } else {
    persian.left == english.right and persian.right == english.left
  }
}

// So a page number means the same painting, whichever edition someone is holding.
pub proof fn editions_have_the_same_pages(
  paintings: [Painting],
  binding: Binding,
  lone_page: LonePage,
) {
  require bind(paintings, binding) returns _
  require book(paintings, binding, lone_page, :english) returns _
  require book(paintings, binding, lone_page, :persian) returns _

  spec english = book(paintings, binding, lone_page, :english)
  spec persian = book(paintings, binding, lone_page, :persian)
  claim english.size == persian.size
  claim every i in 0..english.size {
    are_alike(english[i].left, persian[i].right) and are_alike(english[i].right, persian[i].left)
  }
}

spec fn are_alike(page: Page, other: Page) -> Bool {
  page.number == other.number and match page.face {
    :left_half(painting) => other.face == :right_half(painting)
    :right_half(painting) => other.face == :left_half(painting)
    else => other.face == page.face
  }
}

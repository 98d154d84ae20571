import ./painting { Span }
import ./samples { paintings_with }

fn sketch(face: Face) -> Text {
  match face {
    :inside_cover => "cover"
    :title_page => "title"
    :colophon => "colophon"
    :blank => "-"
    :sewing_blank => "="
    :whole(painting) => painting.work.id
    :left_half(painting) => "<{painting.work.id}"
    :right_half(painting) => "{painting.work.id}>"
  }
}

fn sketches(
  spans: [Span],
  edition: Edition,
  binding: Binding = :loose,
  lone_page: LonePage = :odd,
) -> List<Text> {
  book(paintings_with(spans), binding, lone_page, edition)
    .map(it => "{sketch(it.left.face)} {sketch(it.right.face)}")
}

test "single pages change sides in Persian, and halves don't" {
  spans: List<Span> = [:one_page, :one_page, :one_page, :two_pages, :own_opening, :one_page]
  expect sketches(spans, :english)
    == ["cover title", "A B", "- C", "<D D>", "- E", "- F", "colophon cover"]
  expect sketches(spans, :persian)
    == ["title cover", "B A", "C -", "<D D>", "E -", "F -", "cover colophon"]
  expect sketches(spans, :english, lone_page: :even)
    == ["cover title", "A B", "C -", "<D D>", "E -", "F -", "colophon cover"]
  expect sketches(spans, :persian, lone_page: :even)
    == ["title cover", "B A", "- C", "<D D>", "- E", "- F", "cover colophon"]
}

test "an album with no paintings still has its title page and colophon" {
  expect sketches([], :english) == ["cover title", "colophon cover"]
}

test "sewing adds blank openings, and changes no other" {
  spans: List<Span> = [:one_page, :one_page, :two_pages, :one_page]
  expect sketches(spans, :english, :up_to_1)
    == ["cover title", "A B", "= =", "<C C>", "- D", "= =", "colophon cover"]
  expect sketches(spans, :persian, :up_to_1)
    == ["title cover", "B A", "= =", "<C C>", "D -", "= =", "cover colophon"]
}

// This fills the pages one at a time, as a binder would, and knows nothing of openings.
fn bound_by_hand(spans: [Span], lone_page: LonePage, edition: Edition) -> List<Text> {
  var pages: List<Text> = ["cover", "title"]
  for painting in paintings_with(spans) {
    id = painting.work.id
    if painting.span is not :one_page and pages.size % 2 == 1 { pages.push("-") }
    match (painting.span, edition) {
      (:one_page, _) => pages.push(id)
      (:own_opening, _) => pages.extend([id, "-"])
      (:two_pages, :english) => pages.extend(["<{id}", "{id}>"])
      (:two_pages, :persian) => pages.extend(["{id}>", "<{id}"])
    }
  }

  if pages.size % 2 == 1 { pages.push("-") }
  pages.extend(["colophon", "cover"])

  // Each blank then changes places with the painting before it.
  for number in 0..pages.size {
    if lone_page is :odd and pages[number] == "-" { pages.swap(number - 1, number) }
  }

  pages
}

test "each edition reads as one that was bound by hand" (
  spans: List<Span>,
  lone_page: LonePage,
  edition: Edition,
) {
  var pages = List<Text>()
  for spread in book(paintings_with(spans), :loose, lone_page, edition) {
    in_order = if edition is :english {
      [spread.left, spread.right]
    } else {
      [spread.right, spread.left]
    }

    for page in in_order {
      expect page.number == pages.size
      pages.push(sketch(page.face))
    }
  }

  expect pages == bound_by_hand(spans, lone_page, edition)
}

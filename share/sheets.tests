import ./editions { Face }
import ./painting { Span }
import ./samples { paintings_shaped, paintings_with }

fn numbers_on(side: Spread) -> Text { "{side.left.number}|{side.right.number}" }

// For each gathering, each sheet's outside and then its inside.
fn numbered(shape: Str, binding: Binding, edition: Edition) -> List<Text> {
  impose(paintings_shaped(shape), binding, :odd, edition).map(sheets => {
    sheets.map(it => "{numbers_on(it.outside)} {numbers_on(it.inside)}").join(", ")
  })
}

test numbered {
  "1121", :loose, :english           => []
  "1121", :up_to_2, :english         => ["8|1 2|7, 6|3 4|5"]
  "1121", :up_to_2, :persian         => ["1|8 7|2, 3|6 5|4"]
  "", :up_to_4, :english             => ["4|1 2|3"]
  "22", :up_to_4, :persian           => ["1|4 3|2", "5|8 7|6"]
  "1".repeat(20), :up_to_4, :english => ["16|1 2|15, 14|3 4|13, 12|5 6|11, 10|7 8|9", "24|17 18|23, 22|19 20|21"]
}

test "a two-page painting has its left half on the left of its sheet, in both editions" {
  paintings = paintings_shaped("1121")
  edition = each(Edition.english, Edition.persian)
  Spread { left, right } = impose(paintings, :up_to_2, :odd, edition)[0][1].inside
  expect left.face == Face.left_half(paintings[2]) and right.face == Face.right_half(paintings[2])
  expect left.number == if edition is :english { 4 } else { 5 }
}

// This works inward from each gathering's lowest and highest pages, by their numbers alone.
test "each side has the pages that a printer would give it" (
  spans: List<Span>,
  binding: Binding,
  lone_page: LonePage,
  edition: Edition,
) {
  paintings = paintings_with(spans)
  pages = book(paintings, binding, lone_page, edition)
    .flat_map(it => [it.left, it.right])
    .sorted_by(it => it.number)
  var printed = 0
  for sheets in impose(paintings, binding, lone_page, edition) {
    var low = printed + 1, high = printed + 4 * sheets.size
    for side in sheets.flat_map(it => [it.outside, it.inside]) {
      (even, odd) = if low % 2 == 0 { (low, high) } else { (high, low) }
      (left, right) = if edition is :english { (even, odd) } else { (odd, even) }
      expect side == Spread { left: pages[left], right: pages[right] }
      low += 1
      high -= 1
    }

    printed += 4 * sheets.size
  }

  expect printed == if binding is :loose { 0 } else { pages.size - 2 }
}

import ./samples { paintings_shaped }

// The gatherings' thicknesses, and then the paintings in each opening.
fn sketch(layout: Layout) -> Text {
  openings = layout.openings.map(it => match it {
    some(opening) => opening.paintings().map(painting => painting.work.id).join("")
    none => "-"
  })

  "{layout.gatherings.map(it => "{it.sheets}").join("+")}: {openings.join(" ")}"
}

fn bound(shape: Str, binding: Binding) -> Text { sketch(bind(paintings_shaped(shape), binding)) }

test bound {
  "1121", :loose                   => ": AB C D"
  "1121", :up_to_2                 => "2: AB C D"
  "1121", :up_to_1                 => "1+1+1: AB - C D -"
  "2111", :up_to_2                 => "1+1: A BC D"
  "22", :up_to_4                   => "1+1: A - B"
  "", :up_to_4                     => "1: -"
  "111211O1", :up_to_4             => "3+1: AB C D EF G H -"
  "111211O1", :up_to_2             => "1+1+2: AB C D EF G H -"
  "11111111111111111111", :up_to_4 => "4+2: AB CD EF GH IJ KL MN OP QR ST -"
}

test "300 two-page paintings take a sheet each" {
  layout = bind(paintings_shaped("2".repeat(300)), :up_to_4)
  expect layout.gatherings.map(it => it.sheets) == List.filled(300, 1)
  expect layout.openings.size == 599
}

// A slow model of the sewing rules in NOTES.md, which counts in pages, and tries every list of
// thicknesses. This is the layout that these thicknesses give, or none if the album doesn't fit.
fn sewn_by_hand(openings: [Opening], thicknesses: [Int]) -> Layout? {
  var pages = 0, middle_pages = List<Int>(), gatherings = List<Gathering>()
  for sheets in thicknesses {
    gatherings.push(Gathering { start: pages / 2, sheets })
    middle_pages.push(pages + 2 * sheets)
    pages += 4 * sheets
  }

  var laid = List<Opening?>(), page = 2
  for opening in openings {
    wanted = if opening is :across(_) {
      try middle_pages.first_where(it => it >= page)
    } else {
      page
    }

    laid.grow_by((wanted - page) / 2, none)
    laid.push(opening)
    page = wanted + 2
  }

  if page > pages { return none }
  laid.grow_by((pages - page) / 2, none)
  Layout { openings: laid, gatherings }
}

// Every way to divide so many sheets, with the thickest first gathering first, and so on.
fn divisions(sheets: Int, limit: Int) -> List<List<Int>> {
  if sheets == 0 { return [[]] }
  var all = List<List<Int>>()
  for first in reverse 1..min(sheets, limit) + 1 {
    for rest in divisions(sheets - first, limit) { all.push([first] + rest) }
  }

  all
}

fn blanks_before_last_painting(layout: Layout) -> Int {
  last = layout.openings.find_last_where(it => it is not none) else return 0
  layout.openings[..last].count(it => it is none)
}

fn best_by_hand(paintings: [Painting], limit: Int) -> Layout {
  openings = lay_out(paintings)
  var sheets = 1
  loop {
    fitting = divisions(sheets, limit).filter_map(it => sewn_by_hand(openings, it))
    if fitting.sorted_by(blanks_before_last_painting).first() is some(best) { return best }
    sheets += 1
  }
}

const sewn: List<(Binding, Int)> = [(:up_to_1, 1), (:up_to_2, 2), (:up_to_3, 3), (:up_to_4, 4)]

test "every album of up to eight openings is sewn as it would be by trying every way" {
  set_time_limit(2m)
  for size in 0..=8 {
    for pattern in 0..1 << size {
      shape = List.filled_by(size, i => if (pattern >> i) & 1 == 1 { "2" } else { "O" }).join("")
      paintings = paintings_shaped(shape)
      for (binding, limit) in sewn {
        expect (shape, bind(paintings, binding)) == (shape, best_by_hand(paintings, limit))
      }
    }
  }
}

// Thick gatherings only pay where two-page paintings are far apart, which a short album can't show.
type Run = Int where 0 <= it <= 11
type Runs = List<Run> where it.size <= 4

test "so is a longer album, with runs of one-page paintings between its two-page ones" (
  runs: Runs,
) {
  set_time_limit(2m)
  paintings = paintings_shaped(runs.map(run => "1".repeat(run)).join("2"))
  for (binding, limit) in sewn {
    expect bind(paintings, binding) == best_by_hand(paintings, limit)
  }
}

// Compares an album's answers with a plain model, over any series of changes.
import ../share/painting { Span, ids_of }

type Step =
  | add(Span)
  | remove(u8)
  | move(from: u8, to: u8)
  | resize(u8, Span)
  | approve(u8)
  | request_change(u8)
  | take_back(u8)

// Fills the pages one at a time, and returns the id that's opposite each painting, or "" for a
// blank.
fn opposites(paintings: [Painting]) -> Map<Text, Text> {
  var pages = List<Text>()
  for Painting { work, span } in paintings {
    if span is not :one_page and pages.size % 2 == 1 { pages.push("") }
    pages.push(work.id)
    if span is :own_opening { pages.push("") }
    if span is :two_pages { pages.push(work.id) }
  }

  if pages.size % 2 == 1 { pages.push("") }
  var opposite = Map<Text, Text>()
  for i, id in pages { opposite[id] = pages[i ^ 1] }
  opposite
}

fn new_painting(id: Text, span: Span) -> Painting {
  Painting { work: Work { id, title: Bilingual { english: "Rose" }, painter_id: "reza" }, span }
}

test "an approval lasts until it's taken back or its painting faces something else" (
  first: List<Span>,
  steps: List<Step>,
) {
  var album = Album { title: Bilingual { english: "Garden" } }, approved = Set<Text>()
  _ = album.replan(List.filled_by(first.size, i => new_painting("first {i}", first[i])))
  for standing in album.standings() {
    album.set_answer(standing.placement, :approved)
    approved.add(standing.placement.work.id)
  }

  var answered = copy approved
  for number, step in steps {
    var paintings = copy album.paintings
    count = paintings.size
    if count == 0 and step is not :add(_) { continue }
    match step {
      :add(span) => paintings.push(new_painting("{number}", span))
      :remove(at) => _ = paintings.remove(Int(at) % count)
      :move(from, to) => {
        moved = paintings.remove(Int(from) % count)
        paintings.insert(Int(to) % count, moved)
      }
      :resize(at, span) => paintings[Int(at) % count].span = span
      :approve(at) => approved.add(give(edit album, at, :approved))
      :request_change(at) => _ = approved.swap_remove(give(edit album, at, :change_requested("")))
      :take_back(at) => _ = approved.swap_remove(give(edit album, at, none))
    }

    match step {
      :approve(at) | :request_change(at) => answered.add(paintings[Int(at) % count].work.id)
      :take_back(at) => _ = answered.swap_remove(paintings[Int(at) % count].work.id)
      else => {}
    }

    (was, now) = (opposites(album.paintings), opposites(paintings))
    approved.retain(id => was.get(id) == now.get(id))
    undone = ids_of(album.paintings).filter(id => answered.has(id) and was.get(id) != now.get(id))
    answered.retain(id => not undone.has(id))
    expect answers_lost(album.standings(), paintings).map(it => it.placement.work.id) == undone
    previewed = standings_with(album.standings(), paintings)

    // The history names those that were undone, unless they've left the album.
    asked_again = album.replan(paintings).map(work => work.id)
    expect asked_again == ids_of(album.paintings).filter(id => undone.has(id))
    expect album.standings() == previewed
    for standing in album.standings() {
      expect (standing.status is :approved) == approved.has(standing.placement.work.id)
      expect standing.is_answered() == answered.has(standing.placement.work.id)
    }

    is_agreed = 0 < approved.size == album.paintings.size
    expect (album.check_agreed() fails _) != is_agreed
  }
}

// Answers for one of the paintings, and returns its id.
fn give(edit album: Album, at: u8, verdict: Verdict?) -> Text {
  placement = copy album.standings()[Int(at) % album.paintings.size].placement
  album.set_answer(placement, verdict)
  placement.work.id
}

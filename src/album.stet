// An album as it's saved, and what happens to its painters' answers as it changes.
part album_claims

import calls
import ../share/bilingual { Bilingual }
import ../share/binding { Binding }
import ../share/editions { LonePage }
import ../share/forecast { answers_lost, standings_with }
import ../share/painting { Painting, Work, have_distinct_ids, ids_of }
import ../share/placement {
  AnswerId, Placement, Standing, Status, count_approved, each_painting_has_one_placement,
  placements,
}

// The words of a request are private, so they're kept apart from the album.
pub type Verdict = approved | change_requested(note_id: Text)

// An answer holds a copy of all that its painter saw, so it can't be taken for one about anything
// else.
pub data Answer { placement: Placement, verdict: Verdict }

// This keeps whatever could otherwise change in a released album's pages.
pub data Release {
  at: Moment,
  painters: Map<Text, Bilingual>,  // their names, by id
  lone_page: LonePage = :even,     // A release from before this was saved had them there.
}

pub data Album {
  title: Bilingual,
  paintings: List<Painting> = [],  // in the master's order
  binding: Binding = :loose,
  answers: List<Answer> = [],
  release: Release? = none,

  // By painting id, the placement that had been answered before it changed. This only explains to a
  // painter why they're asked again.
  lapsed: Map<Text, Placement> = Map(),

  // By painting id, how many times an answer has been given or taken back.
  revisions: Map<Text, Int> = Map(),
}

// The printer may already have a released album's pages, so they stay as they were.
pub fn Album.lone_page(self) -> LonePage {
  claim if @release is some(release) { result == release.lone_page } else { result is :odd }

  @release?.lone_page else :odd
}

// Where a painting is in the order.
pub fn Album.position_of(self, painting_id: Str) -> Size {
  @paintings.find_where(painting => painting.work.id == painting_id)
    else fail calls.not_found("That painting is no longer in the album.")
}

// There's one for each painting, in the same order.
pub fn Album.standings(self) -> List<Standing> {
  claim result.map(standing => standing.placement) == placements(@paintings)
  claim every standing in result { @bears_out(standing) }
  claim every standing in result {
    standing.revision == @revision_of(standing.placement.work.id)
  }

  // The page offers Release by this count, so it has to agree with `check_agreed`.
  claim if @is_sound() {
    (count_approved(result) == @paintings.size) == @is_all_approved()
  }

  placements(@paintings).map(placement => @standing_of(placement))
}

pub fn Album.standing_of(self, placement: Placement) -> Standing {
  Standing { placement, status: @status_of(placement), revision: @revision_of(placement.work.id) }
}

pub fn Album.revision_of(self, painting_id: Str) -> Int { @revisions.get(painting_id) else 0 }

pub fn Album.status_of(self, placement: Placement) -> Status {
  claim @bears_out(Standing { placement, status: result })

  if @answers.first_where(answer => answer.placement == placement) is some(answer) {
    return match answer.verdict {
      :approved => :approved
      :change_requested(_) => :change_requested
    }
  }

  earlier = @lapsed.get(placement.work.id) else return :waiting
  is_same_painter = earlier.work.painter_id == placement.work.painter_id
  if is_same_painter { :asked_again(earlier.facing) } else { :waiting }
}

// An answer about a placement that has gone is thrown away, so it can't come back if that does.
// This returns the paintings that had one, and are still in the album.
pub fn Album.replan(edit self, take paintings: List<Painting>) -> List<Work> {
  claim @paintings == paintings
  claim if (old self).is_sound() { was_forecast(old self, self) }

  spec was = self
  current = placements(paintings)
  var asked_again = List<Work>()
  for Placement { work, .. } in current {
    answer = @answers.first_where(it => it.placement.work.id == work.id) else continue
    if current.has(answer.placement) { continue }
    @lapsed[work.id] = answer.placement
    asked_again.push(work)
  }

  ids = ids_of(paintings)
  @lapsed.retain((id, _) => ids.has(id))
  @revisions.retain((id, _) => ids.has(id))
  @answers = @answers.filter(answer => current.has(answer.placement))
  @paintings = paintings
  proof forecast_holds(was, self)
  asked_again
}

// With no verdict, this takes the painter's answer back.
pub fn Album.set_answer(edit self, placement: Placement, verdict: Verdict?) {
  @answers = @answers.filter(answer => answer.placement != placement)
  if verdict is some(given) { @answers.push(Answer { placement, verdict: given }) }
  _ = @lapsed.swap_remove(placement.work.id)
  @revisions.get_or_insert(placement.work.id, 0) += 1
}

// Fails, with the reason, unless everyone has agreed.
pub fn Album.check_agreed(self) {
  // The rules would all hold if no album could ever be released, so this says exactly when one can.
  claim succeeds == (not @paintings.is_empty() and @is_all_approved())

  if @paintings.is_empty() {
    fail calls.invalid("An album can't be released with no paintings.")
  }

  for placement in placements(@paintings) {
    if not @answers.has(Answer { placement, verdict: :approved }) {
      fail calls.invalid("The album can't be released until every painting is approved.")
    }
  }
}

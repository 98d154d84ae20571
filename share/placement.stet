// What a painter approves: their painting, and what it faces.
part placement_claims

import ./binding { Binding }
import ./editions { Edition, Face, LonePage, Spread, book }
import ./openings { Opening, lay_out }
import ./painting { Painting, Work, have_distinct_ids }
import ./sewing { bind }

pub type Facing = blank | itself | neighbor(Work)

// There's no page number here, so an approval stands when its whole opening moves.
pub data Placement { work: Work, facing: Facing }

pub type Status =
  | waiting
  | asked_again(earlier: Facing)  // Its painter had answered, and then the placement changed.
  | approved
  | change_requested

// A status can change and change back. `revision` goes up with each answer, so one that arrives
// late can't pass for the painter's last word.
pub data Standing { placement: Placement, status: Status, revision: Int = 0 }

pub fn Standing.is_answered(self) -> Bool { @status is :approved | :change_requested }

// Tells one of a painting's answers from any that came before or after it.
pub data AnswerId { painting_id: Text, revision: Int }

pub fn answer_ids(standings: [Standing]) -> List<AnswerId> { standings.map(it => it.answer_id()) }

pub fn Standing.answer_id(self) -> AnswerId {
  AnswerId { painting_id: @placement.work.id, revision: @revision }
}

pub fn count_approved(standings: [Standing]) -> Int {
  standings.count(it => it.status is :approved)
}

// How many of a painter's paintings they haven't answered for.
pub fn count_awaited(standings: [Standing], painter_id: Str) -> Int {
  standings.count(it => it.placement.work.painter_id == painter_id and not it.is_answered())
}

pub fn placements(paintings: [Painting]) -> List<Placement> {
  claim result.map(placement => placement.work) == paintings.map(painting => painting.work)

  openings = lay_out(paintings)
  proof each_painting_is_placed(openings)
  openings.flat_map(opening => placements_in(opening))
}

fn placements_in(opening: Opening) -> List<Placement> {
  match opening {
    :pair(first, second) => [
      Placement { work: first.work, facing: :neighbor(second.work) },
      Placement { work: second.work, facing: :neighbor(first.work) },
    ]
    :beside_blank(painting) => [Placement { work: painting.work, facing: :blank }]
    :across(painting) => [Placement { work: painting.work, facing: :itself }]
  }
}

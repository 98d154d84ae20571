// What a painter approves: their painting, and what it faces.
import ./editions { Edition, Face, Spread, book }
import ./openings { Opening, lay_out }
import ./painting { Painting, Work, have_distinct_ids }

pub type Facing = blank | itself | neighbor(Work)

// There's no page number here, so an approval stands when its whole opening moves.
pub data Placement { work: Work, facing: Facing }

pub type Status =
  | waiting
  | asked_again(earlier: Facing)  // Its painter had answered, and then the placement changed.
  | approved
  | change_requested

pub data Standing { placement: Placement, status: Status }

pub fn Standing.is_answered(self) -> Bool { @status is :approved | :change_requested }

pub fn count_approved(standings: [Standing]) -> Int {
  standings.count(it => it.status is :approved)
}

// How many of a painter's paintings they haven't answered for.
pub fn count_awaited(standings: [Standing], painter_id: Str) -> Int {
  standings.count(it => it.placement.work.painter_id == painter_id and not it.is_answered())
}

pub fn placements(paintings: [Painting]) -> List<Placement> {
  claim result.map(placement => placement.work) == paintings.map(painting => painting.work)

  openings = lay_out(paintings)
  proof each_painting_is_placed(openings)
  openings.flat_map(opening => placements_in(opening))
}

proof fn each_painting_is_placed(openings: [Opening]) {
  claim openings.flat_map(opening => placements_in(opening)).map(placement => placement.work)
    == openings.flat_map(opening => opening.paintings()).map(painting => painting.work)

  if openings.size > 0 { each_painting_is_placed(openings[1..]) }
}

// So a rule that compares placements by value can't take one painting for another.
pub proof fn each_painting_has_one_placement(paintings: [Painting]) {
  require have_distinct_ids(paintings)
  claim placements(paintings).all_distinct(placement => placement.work.id)
}

fn placements_in(opening: Opening) -> List<Placement> {
  match opening {
    :pair(first, second) => [
      Placement { work: first.work, facing: :neighbor(second.work) },
      Placement { work: second.work, facing: :neighbor(first.work) },
    ]
    :beside_blank(painting) => [Placement { work: painting.work, facing: :blank }]
    :across(painting) => [Placement { work: painting.work, facing: :itself }]
  }
}

// What a painter is asked to approve is what each edition really has opposite their painting.
pub proof fn placements_are_as_printed(paintings: [Painting], edition: Edition) {
  claim every placement in placements(paintings) {
    any spread in book(paintings, edition) { is_printed_in(spread, placement) }
  }
}

spec fn is_printed_in(spread: Spread, placement: Placement) -> Bool {
  shows(spread.left.face, spread.right.face, placement)
    or shows(spread.right.face, spread.left.face, placement)
}

spec fn shows(face: Face, opposite: Face, placement: Placement) -> Bool {
  match (face, opposite, placement.facing) {
    (:whole(own), :blank, :blank) => own.work == placement.work
    (:whole(own), :whole(other), :neighbor(work)) =>
      own.work == placement.work and other.work == work
    (:left_half(own), :right_half(other), :itself) => own.work == placement.work and other == own
    else => false
  }
}

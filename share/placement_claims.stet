// Proves that the placements are what both editions print, with the terms and lemmas for that. None
// of this is built.
part of placement

proof fn each_painting_is_placed(openings: [Opening]) {
  claim openings.flat_map(opening => placements_in(opening)).map(placement => placement.work)
    == openings.flat_map(opening => opening.paintings()).map(painting => painting.work)

  if openings.size > 0 { each_painting_is_placed(openings[1..]) }
}

// So a rule that compares placements by value can't take one painting for another.
pub proof fn each_painting_has_one_placement(paintings: [Painting]) {
  require have_distinct_ids(paintings)
  claim placements(paintings).all_distinct(placement => placement.work.id)
}

// What a painter is asked to approve is what each edition really has opposite their painting,
// however it's bound.
pub proof fn placements_are_as_printed(
  paintings: [Painting],
  binding: Binding,
  lone_page: LonePage,
  edition: Edition,
) {
  require is_laid_out(paintings, binding, lone_page, edition)
  claim every placement in placements(paintings) {
    any spread in book(paintings, binding, lone_page, edition) { is_printed_in(spread, placement) }
  }

  openings = bind(paintings, binding).openings
  spreads = book(paintings, binding, lone_page, edition)
  prove every i in 0..openings.size {
    if openings[i] is some(opening) {
      every placement in placements_in(opening) { is_printed_in(spreads[i + 1], placement) }
    }
  }

  prove every opening in lay_out(paintings) {
    every placement in placements_in(opening) {
      any spread in spreads { is_printed_in(spread, placement) }
    }
  }
}

// And neither edition has a painting anywhere that its painter isn't asked about.
pub proof fn all_that_is_printed_is_placed(
  paintings: [Painting],
  binding: Binding,
  lone_page: LonePage,
  edition: Edition,
) {
  require is_laid_out(paintings, binding, lone_page, edition)
  claim every spread in book(paintings, binding, lone_page, edition) {
    is_placed(spread, placements(paintings))
  }

  openings = bind(paintings, binding).openings
  spreads = book(paintings, binding, lone_page, edition)
  prove every i in 0..openings.size {
    if openings[i] is some(opening) { is_placed(spreads[i + 1], placements_in(opening)) }
  }

  prove every opening in lay_out(paintings) {
    every placement in placements_in(opening) { placements(paintings).has(placement) }
  }

  prove every i in 0..openings.size { is_placed(spreads[i + 1], placements(paintings)) }
  prove every i in 1..openings.size + 1 { is_placed(spreads[i], placements(paintings)) }
}

// A claim says nothing of a call that runs out of memory, and here the prover has to be told so.
pub spec fn is_laid_out(
  paintings: [Painting],
  binding: Binding,
  lone_page: LonePage,
  edition: Edition,
) -> Bool {
  bind(paintings, binding) returns _
    and book(paintings, binding, lone_page, edition) returns _
    and placements(paintings) returns _
}

pub spec fn is_placed(spread: Spread, placed: [Placement]) -> Bool {
  (if printed_placement(spread.left.face, spread.right.face) is some(left) { placed.has(left) })
    and (if printed_placement(spread.right.face, spread.left.face) is some(right) {
      placed.has(right)
    })
}

// What a reader finds on a page and opposite it, or none if the page has no painting.
pub spec fn printed_placement(face: Face, opposite: Face) -> Placement? {
  match (face, opposite) {
    (:whole(own), :whole(other)) => Placement { work: own.work, facing: :neighbor(other.work) }
    (:whole(own), _) => Placement { work: own.work, facing: :blank }
    (:left_half(own), _) | (:right_half(own), _) => Placement { work: own.work, facing: :itself }
    else => none
  }
}

spec fn is_printed_in(spread: Spread, placement: Placement) -> Bool {
  shows(spread.left.face, spread.right.face, placement)
    or shows(spread.right.face, spread.left.face, placement)
}

spec fn shows(face: Face, opposite: Face, placement: Placement) -> Bool {
  match (face, opposite, placement.facing) {
    (:whole(own), :blank, :blank) => own.work == placement.work
    (:whole(own), :whole(other), :neighbor(work)) =>
      own.work == placement.work and other.work == work
    (:left_half(own), :right_half(other), :itself) => own.work == placement.work and other == own
    else => false
  }
}

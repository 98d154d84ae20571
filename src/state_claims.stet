// What follows from the rules and the invariants. None of this is built.
part of state

// The claims about what the screens are told assume `is_sound`, and this is why they may.
pub proof fn albums_stay_sound(was: Album?, now: Album) {
  require if was is some(earlier) { earlier.is_sound() }
  require ids_stay_distinct(was, now), answers_stay_single(was, now)
  require answers_fit_placements(was, now)
  claim now.is_sound()
}

// The harm that the rules are there to stop, put in terms of the printed books: no page of either
// edition has a painting opposite something that its painter didn't approve, or has objected to.
pub proof fn released_pages_are_approved(album: Album, edition: Edition) {
  require album.release is not none, is_agreed_if_released(album), album.is_sound()
  require is_laid_out(album.paintings, album.binding, album.lone_page(), edition)
  claim every spread in book(album.paintings, album.binding, album.lone_page(), edition) {
    is_approved(album, spread.left.face, spread.right.face)
      and is_approved(album, spread.right.face, spread.left.face)
  }

  all_that_is_printed_is_placed(album.paintings, album.binding, album.lone_page(), edition)
}

spec fn is_approved(album: Album, face: Face, opposite: Face) -> Bool {
  placement = printed_placement(face, opposite) else return true
  album.answers.has(Answer { placement, verdict: :approved }) and every answer in album.answers {
    if answer.placement == placement { answer.verdict is :approved }
  }
}

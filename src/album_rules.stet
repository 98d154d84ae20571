// What any change to an album has to respect. `State.rules` applies these to every mutation.
// `was` is none for an album that's being added, and `now` for one that's being deleted.
import ../share/editions { Edition, Face, book }
import ../share/painting { ids_of }
import ../share/placement {
  all_that_is_printed_is_placed, is_laid_out, placements, printed_placement,
}
import ./album { Album, Answer }

pub fn has_same_plan(was: Album?, now: Album?) -> Bool {
  was is some(earlier)
    and now is some(later)
    and earlier.title == later.title
    and earlier.paintings == later.paintings
    and earlier.binding == later.binding
    and earlier.release == later.release
}

pub fn new_titles_are_legible(was: Album?, now: Album?) -> Bool {
  album = now else return true
  (album.title.is_legible() or was?.title == album.title) and album.paintings.all(painting => {
    painting.work.title.is_legible()
      or was is some(earlier) and earlier.paintings.any(it => {
        it.work.id == painting.work.id and it.work.title == painting.work.title
      })
  })
}

pub fn new_answers_are_own(was: Album?, now: Album?, user_id: Str) -> Bool {
  album = now else return true
  album.answers.all(answer => is_by(answer, user_id) or has_answer(was, answer))
}

// An answer is checked when it's given, and again whenever the paintings change.
pub fn answers_fit_placements(was: Album?, now: Album?) -> Bool {
  album = now else return true
  current = placements(album.paintings)
  has_same_paintings = was is some(earlier) and earlier.paintings == album.paintings
  album.answers.all(answer => {
    current.has(answer.placement) or (has_same_paintings and has_answer(was, answer))
  })
}

pub fn others_answers_stand(was: Album?, now: Album?, user_id: Str) -> Bool {
  (some(earlier), some(later)) = (was, now) else return true
  current = placements(later.paintings)
  earlier.answers.all(answer => {
    later.answers.has(answer) or is_by(answer, user_id) or not current.has(answer.placement)
  })
}

pub fn revisions_follow_answers(was: Album?, now: Album?) -> Bool {
  (some(earlier), some(later)) = (was, now) else return true
  none_falls = ids_of(later.paintings).all(id => later.revision_of(id) >= earlier.revision_of(id))
  none_falls and later.answers.all(answer => {
    id = answer.placement.work.id
    later.revision_of(id) > earlier.revision_of(id) or earlier.answers.has(answer)
  })
}

pub fn is_agreed_if_released(now: Album?) -> Bool {
  album = now else return true
  if album.release is none { return true }
  not album.paintings.is_empty()
    and placements(album.paintings)
      .all(placement => album.answers.has(Answer { placement, verdict: :approved }))
}

// Approvals, orders and links all name a painting by its id.
pub fn ids_stay_distinct(was: Album?, now: Album?) -> Bool {
  has_distinct_ids(now) or not has_distinct_ids(was)
}

// An approval that sat beside a request for a change would be enough for a release.
pub fn answers_stay_single(was: Album?, now: Album?) -> Bool {
  has_single_answers(now) or not has_single_answers(was)
}

// The claims about what the screens are told assume `is_sound`, and this is why they may.
pub proof fn albums_stay_sound(was: Album?, now: Album) {
  require if was is some(earlier) { earlier.is_sound() }
  require ids_stay_distinct(was, now), answers_stay_single(was, now)
  require answers_fit_placements(was, now)
  claim now.is_sound()
}

pub fn new_pictures_are_saved(was: Album?, now: Album?, is_saved: fn(Str) -> Bool) -> Bool {
  album = now else return true
  album.paintings.all(painting => {
    picture_id = painting.work.picture_id else return true
    is_saved(picture_id) or shows_picture(was, picture_id)
  })
}

// The harm that the rules are there to stop, put in terms of the printed books: no page of either
// edition has a painting opposite something that its painter didn't approve, or has objected to.
pub proof fn released_pages_are_approved(album: Album, edition: Edition) {
  require album.release is not none, is_agreed_if_released(album), album.is_sound()
  require is_laid_out(album.paintings, album.binding, album.lone_page(), edition)
  claim every spread in book(album.paintings, album.binding, album.lone_page(), edition) {
    is_approved(album, spread.left.face, spread.right.face)
      and is_approved(album, spread.right.face, spread.left.face)
  }

  all_that_is_printed_is_placed(album.paintings, album.binding, album.lone_page(), edition)
}

spec fn is_approved(album: Album, face: Face, opposite: Face) -> Bool {
  placement = printed_placement(face, opposite) else return true
  album.answers.has(Answer { placement, verdict: :approved }) and every answer in album.answers {
    if answer.placement == placement { answer.verdict is :approved }
  }
}

pub fn shows_picture(album: Album?, picture_id: Str) -> Bool {
  album is some(found) and found.paintings.any(painting => painting.work.picture_id == picture_id)
}

fn is_by(answer: Answer, user_id: Str) -> Bool { answer.placement.work.painter_id == user_id }

fn has_answer(album: Album?, answer: Answer) -> Bool {
  album is some(found) and found.answers.has(answer)
}

fn has_distinct_ids(album: Album?) -> Bool {
  found = album else return true
  are_distinct(found.paintings, painting => painting.work.id)
}

fn has_single_answers(album: Album?) -> Bool {
  found = album else return true
  are_distinct(found.answers, answer => answer.placement)
}

fn are_distinct<T, K: Key + Copy>(items: [T], key: pure fn(T) -> K) -> Bool {
  claim result == items.all_distinct(key)

  var seen = Set<K>()
  for at, item in items {
    invariant every earlier in seen {
      any i in 0..at { key(items[i]) == earlier }
    }

    if seen.has(key(item)) { return false }
    seen.add(key(item))
  }

  true
}

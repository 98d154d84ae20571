// The conditions of `State.invariants`. A proof begins from any rows at all, so each says that an
// album stays sound if it was. At a start, every album counts as new, and so has to be sound.
part of state

// Approvals, orders and links all name a painting by its id.
fn ids_stay_distinct(was: Album?, now: Album?) -> Bool {
  has_distinct_ids(now) or not has_distinct_ids(was)
}

// An answer is checked when it's given, and again whenever the paintings change.
fn answers_fit_placements(was: Album?, now: Album?) -> Bool {
  album = now else return true
  current = placements(album.paintings)
  has_same_paintings = was is some(earlier) and earlier.paintings == album.paintings
  album.answers.all(answer => {
    current.has(answer.placement) or (has_same_paintings and has_answer(was, answer))
  })
}

// An approval that sat beside a request for a change would be enough for a release.
fn answers_stay_single(was: Album?, now: Album?) -> Bool {
  has_single_answers(now) or not has_single_answers(was)
}

// Otherwise a file could be put under that id later, even after the release.
fn new_pictures_are_saved(was: Album?, now: Album?, is_saved: fn(Str) -> Bool) -> Bool {
  album = now else return true
  album.paintings.all(painting => {
    picture_id = painting.work.picture_id else return true
    is_saved(picture_id) or shows_picture(was, picture_id)
  })
}

fn has_distinct_ids(album: Album?) -> Bool {
  found = album else return true
  are_distinct(found.paintings, painting => painting.work.id)
}

fn has_single_answers(album: Album?) -> Bool {
  found = album else return true
  are_distinct(found.answers, answer => answer.placement)
}

fn are_distinct<T, K: Key + Copy>(items: [T], key: pure fn(T) -> K) -> Bool {
  claim result == items.all_distinct(key)

  var seen = Set<K>()
  for at, item in items {
    invariant every earlier in seen {
      any i in 0..at { key(items[i]) == earlier }
    }

    if seen.has(key(item)) { return false }
    seen.add(key(item))
  }

  true
}

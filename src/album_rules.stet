// The rules about planning an album and releasing it.
part of state

fn keep_album_rules(before: State, after: State, edit tx: saved_state.Tx) {
  State { albums, .. } = after

  same_plans = albums.all_changes(before.albums, (_, was, now) => has_same_plan(was, now))
  kept_plans = tx.keeps_rule("only a master plans an album", same_plans or is_by_master(tx))
  proved require kept_plans

  legible_titles =
    albums.all_changes(before.albums, (_, was, now) => new_titles_are_legible(was, now))
  kept_legible = tx.keeps_rule("no new title prints as nothing", legible_titles)
  proved require kept_legible

  is_agreed = albums.all_changes(before.albums, (_, _, now) => is_agreed_if_released(now))
  kept_agreed = tx.keeps_rule("an album is released only once everyone has agreed", is_agreed)
  proved require kept_agreed

  is_final = albums.all_old_rows(before.albums, album => album.release is none)
  kept_final = tx.keeps_rule("a released album never changes", is_final)
  proved require kept_final
}

fn has_same_plan(was: Album?, now: Album?) -> Bool {
  was is some(earlier)
    and now is some(later)
    and earlier.title == later.title
    and earlier.paintings == later.paintings
    and earlier.binding == later.binding
    and earlier.release == later.release
}

fn new_titles_are_legible(was: Album?, now: Album?) -> Bool {
  album = now else return true
  (album.title.is_legible() or was?.title == album.title) and album.paintings.all(painting => {
    painting.work.title.is_legible()
      or was is some(earlier) and earlier.paintings.any(it => {
        it.work.id == painting.work.id and it.work.title == painting.work.title
      })
  })
}

fn is_agreed_if_released(now: Album?) -> Bool {
  album = now else return true
  if album.release is none { return true }
  not album.paintings.is_empty()
    and placements(album.paintings)
      .all(placement => album.answers.has(Answer { placement, verdict: :approved }))
}

// The rules about who may give an answer or take one away, and about telling answers apart.
part of state

fn keep_answer_rules(before: State, after: State, edit tx: saved_state.Tx) {
  State { albums, .. } = after

  own_answers =
    albums.all_changes(before.albums, (_, was, now) => new_answers_are_own(was, now, tx.user_id))
  kept_own_answers = tx.keeps_rule("only a painting's own painter answers for it", own_answers)
  proved require kept_own_answers

  answers_stand =
    albums.all_changes(before.albums, (_, was, now) => others_answers_stand(was, now, tx.user_id))
  kept_answers = tx.keeps_rule("only its painter takes an answer back", answers_stand)
  proved require kept_answers

  rising_answer_revisions =
    albums.all_changes(before.albums, (_, was, now) => answer_revisions_rise(was, now))
  kept_answer_revisions =
    tx.keeps_rule("a new answer has a higher revision than any before it", rising_answer_revisions)
  proved require kept_answer_revisions
}

fn new_answers_are_own(was: Album?, now: Album?, user_id: Str) -> Bool {
  album = now else return true
  album.answers.all(answer => is_by(answer, user_id) or has_answer(was, answer))
}

fn others_answers_stand(was: Album?, now: Album?, user_id: Str) -> Bool {
  (some(earlier), some(later)) = (was, now) else return true
  current = placements(later.paintings)
  earlier.answers.all(answer => {
    later.answers.has(answer) or is_by(answer, user_id) or not current.has(answer.placement)
  })
}

// Otherwise a warning about an earlier answer would cover a later one.
fn answer_revisions_rise(was: Album?, now: Album?) -> Bool {
  (some(earlier), some(later)) = (was, now) else return true
  none_falls = ids_of(later.paintings).all(id => later.revision_of(id) >= earlier.revision_of(id))
  none_falls and later.answers.all(answer => {
    id = answer.placement.work.id
    later.revision_of(id) > earlier.revision_of(id) or earlier.answers.has(answer)
  })
}

fn is_by(answer: Answer, user_id: Str) -> Bool { answer.placement.work.painter_id == user_id }

fn has_answer(album: Album?, answer: Answer) -> Bool {
  album is some(found) and found.answers.has(answer)
}

// The rules about what belongs to an album: its history, its pictures and its painters' notes.
part of state

fn keep_belongings_rules(before: State, after: State, edit tx: saved_state.Tx) {
  State { history, pictures, notes, .. } = after

  true_history = history.all_changes(before.history, (key, was, now) => {
    is_written_once(after, key.0, was?.actor_id, now?.actor_id, tx.user_id)
  })

  kept_history = tx.keeps_rule("the history says who did it, and is never rewritten", true_history)
  proved require kept_history

  named_authors =
    history.all_changes(before.history, (_, _, now) => has_authors_name(after, now, tx.user_id))
  kept_authors = tx.keeps_rule("a new entry has its author's name", named_authors)
  proved require kept_authors

  same_pictures =
    pictures.all_changes(before.pictures, (key, was, _) => may_change_picture(after, key, was))
  kept_pictures = tx.keeps_rule("a picture that's in an album is never replaced", same_pictures)
  proved require kept_pictures

  own_notes = notes.all_changes(before.notes, (key, was, now) => {
    is_written_once(after, key.0, was?.owner, now?.owner, tx.user_id)
  })

  kept_notes = tx.keeps_rule("a note is its writer's, and is never rewritten", own_notes)
  proved require kept_notes
}

// A row is added by its own writer, and goes only with its album. Here `was` and `now` are the ids
// of that writer.
fn is_written_once(after: State, album_id: Str, was: Text?, now: Text?, user_id: Str) -> Bool {
  match (was, now) {
    (none, some(writer_id)) => writer_id == user_id
    (_, none) => not after.albums.has(album_id)
    else => false
  }
}

fn has_authors_name(after: State, now: RecordedEvent?, user_id: Str) -> Bool {
  recorded = now else return true
  recorded.actor_name == account.name_of(after, user_id)
}

fn may_change_picture(after: State, key: (Text, Text), was: SavedFile?) -> Bool {
  was is none or not shows_picture(after.albums.get(key.0), key.1)
}

fn shows_picture(album: Album?, picture_id: Str) -> Bool {
  album is some(found) and found.paintings.any(painting => painting.work.picture_id == picture_id)
}

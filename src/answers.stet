// How painters answer for their paintings. Each call brings the standing that the painter saw, and
// is refused if that has changed since.
import calls { Seen }
import server/backend { Tx }
import server/private_rows { Private }
import ../share/bilingual { Bilingual }
import ../share/placement { Standing }
import ./access
import ./album { Verdict }
import ./events { Event }
import ./history
import ./state { Note, NoteText, State }

export mutation approve(edit db: State, edit tx: Tx, album_id: Text, seen: Seen<Standing>) {
  answer(edit db, edit tx, album_id, seen, :approved)
}

export mutation request_change(
  edit db: State,
  edit tx: Tx,
  album_id: Text,
  seen: Seen<Standing>,
  text: NoteText,
) {
  note_id = tx.new_id()
  answer(edit db, edit tx, album_id, seen, :change_requested(note_id))
  db.notes.insert((album_id, note_id), Private(tx.user_id, Note { text }))
}

export mutation take_back(edit db: State, edit tx: Tx, album_id: Text, seen: Seen<Standing>) {
  answer(edit db, edit tx, album_id, seen, none)
}

fn answer(edit db: State, edit tx: Tx, album_id: Str, seen: Seen<Standing>, verdict: Verdict?) {
  var album = access.album_to_answer(db, album_id)
  placement = access.own_placement(album, tx.user_id, seen.value.placement.work.id)
  seen.check_unchanged(
    Standing { placement, status: album.status_of(placement) },
    message: "This placement has changed since you saw it. Please look at it again.",
  )

  album.set_answer(placement, verdict)
  db.albums.put(album_id, album)
  history.record(edit db, edit tx, album_id, event_for(verdict, placement.work.title))
}

fn event_for(verdict: Verdict?, title: Bilingual) -> Event {
  match verdict {
    some(:approved) => Event { deed: :approved, title }
    some(:change_requested(note_id)) => Event { deed: :requested_change, title, note_id }
    none => Event { deed: :took_back, title }
  }
}

// How painters answer for their paintings. Each call brings the standing that the painter saw, and
// is refused if that has changed since.
import calls { Seen }
import server/backend { Tx }
import server/private_rows { Private }
import ../share/bilingual { Bilingual }
import ../share/placement {
  Placement, Standing, Status, each_painting_has_one_placement, placements,
}
import ./access
import ./album { Verdict, have_same_answers_apart_from }
import ./events { Event }
import ./history
import ./state { Note, NoteText, State }

export mutation approve(edit db: State, edit tx: Tx, album_id: Text, seen: Seen<Standing>) {
  claim if is_sound(old db, album_id) {
    succeeds == may_answer(old db, old tx.user_id, album_id, seen.value)
  }

  claim if succeeds { has_status(db, album_id, seen.value.placement, :approved) }

  answer(edit db, edit tx, album_id, seen, :approved)
}

export mutation request_change(
  edit db: State,
  edit tx: Tx,
  album_id: Text,
  seen: Seen<Standing>,
  text: NoteText,
) {
  claim if is_sound(old db, album_id) {
    succeeds == may_answer(old db, old tx.user_id, album_id, seen.value)
  }

  claim if succeeds {
    has_status(db, album_id, seen.value.placement, :change_requested)
  }

  // The request leads to the painter's own words.
  claim if succeeds and db.albums.row(album_id) is some(album) {
    every saved in album.answers {
      if saved.placement == seen.value.placement and saved.verdict is :change_requested(id) {
        db.notes.row((album_id, id)) == Private(old tx.user_id, Note { text })
      }
    }
  }

  note_id = tx.new_id()
  answer(edit db, edit tx, album_id, seen, :change_requested(note_id))
  db.notes.insert((album_id, note_id), Private(tx.user_id, Note { text }))
}

export mutation take_back(edit db: State, edit tx: Tx, album_id: Text, seen: Seen<Standing>) {
  claim if is_sound(old db, album_id) {
    succeeds == may_answer(old db, old tx.user_id, album_id, seen.value)
  }

  claim if succeeds { has_status(db, album_id, seen.value.placement, :waiting) }

  answer(edit db, edit tx, album_id, seen, none)
}

// A painter is never refused for a painting of theirs that's still as they saw it, until the
// release.
spec fn may_answer(db: State, user_id: Str, album_id: Str, seen: Standing) -> Bool {
  db.albums.row(album_id) is some(album)
    and album.release is none
    and seen.placement.work.painter_id == user_id
    and album.standings().has(seen)
}

spec fn is_sound(db: State, album_id: Str) -> Bool {
  if db.albums.row(album_id) is some(album) { album.is_sound() }
}

spec fn has_status(db: State, album_id: Str, placement: Placement, status: Status) -> Bool {
  db.albums.row(album_id) is some(album) and album.status_of(placement) == status
}

fn answer(edit db: State, edit tx: Tx, album_id: Str, seen: Seen<Standing>, verdict: Verdict?) {
  claim if is_sound(old db, album_id) {
    succeeds == may_answer(old db, old tx.user_id, album_id, seen.value)
  }

  // It changes no other answer, even of the same painter's, and raises this painting's revision.
  claim if succeeds {
    (old db).albums.row(album_id) is some(was)
      and db.albums.row(album_id) is some(now)
      and have_same_answers_apart_from(seen.value.placement, was, now)
      and now.standing_of(seen.value.placement).revision > seen.value.revision
  }

  var album = access.album_to_answer(db, album_id)
  prove if album.is_sound() { placements(album.paintings).all_distinct(it => it.work.id) } by {
    each_painting_has_one_placement(album.paintings)
  }

  placement = access.own_placement(album, tx.user_id, seen.value.placement.work.id)
  seen.check_unchanged(
    album.standing_of(placement),
    message: "This placement has changed since you saw it. Please look at it again.",
  )

  album.set_answer(placement, verdict)
  db.albums.put(album_id, album)
  history.record(edit db, edit tx, album_id, event_for(verdict, placement.work.title))
}

fn event_for(verdict: Verdict?, title: Bilingual) -> Event {
  match verdict {
    some(:approved) => Event { deed: :approved, title }
    some(:change_requested(note_id)) => Event { deed: :requested_change, title, note_id }
    none => Event { deed: :took_back, title }
  }
}

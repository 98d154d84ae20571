// Who did what to an album, and when.
import server/backend { Tx, User }
import server/store
import ../share/bilingual { Bilingual }
import ./access
import ./account
import ./events { Deed, Event, Handover, RecordedEvent }
import ./state { State }

pub data Entry {
  key id: Text,
  at: Moment,
  actor: Bilingual,
  deed: Deed,
  title: Bilingual,
  asked_again: List<Bilingual>,
  handover: Handover?,
  note: Text?,  // if there is one that this user may read
}

// `next` is what to pass as `before` for the following page, if there is one.
pub data HistoryPage { entries: List<Entry>, next: Text? }

const page_size = 50

pub fn record(edit db: State, edit tx: Tx, album_id: Str, take event: Event) {
  db.history.insert((album_id, tx.new_id()), RecordedEvent {
    at: tx.now,
    actor_id: tx.user_id,
    actor_name: account.name_of(db, tx.user_id),
    event,
  })
}

// The newest comes first.
export query list(user: User, db: State, album_id: Text, before: Text?) -> HistoryPage {
  // An entry says what was saved in it, which never changes, whatever anyone is called now.
  claim if succeeds {
    every entry in result.entries {
      db.history.row((album_id, entry.id)) is some(saved) and is_told_as_saved(entry, saved)
    }
  }

  _ = access.album_to_read(db, user, album_id)
  page = page_of(db.history, album_id, before else "")

  // The notes are read in a list's `map`, which the proof in privacy.stet can follow.
  entries = page.items.map(((entry_id, recorded)) => {
    event = recorded.event
    Entry {
      id: entry_id,
      at: recorded.at,
      actor: recorded.actor_name else account.name_of(db, recorded.actor_id),
      deed: event.deed,
      title: event.title,
      asked_again: event.asked_again,
      handover: event.handover,
      note: if event.note_id is some(id) { access.note(db, user, album_id, id) } else { none },
    }
  })

  HistoryPage { entries, next: page.next }
}

spec fn is_told_as_saved(entry: Entry, saved: RecordedEvent) -> Bool {
  entry.at == saved.at
    and (if saved.actor_name is some(name) { entry.actor == name })
    and entry.deed == saved.event.deed
    and entry.title == saved.event.title
    and entry.asked_again == saved.event.asked_again
    and entry.handover == saved.event.handover
}

fn page_of(
  history: store.Table<(Text, Text), RecordedEvent>,
  album_id: Str,
  cursor: Str,
) -> store.Page<(Text, RecordedEvent)> {
  newest_first = history.all().under(album_id).reversed()
  newest_first.page(cursor, page_size, (key, recorded) => some((copy key.1, copy recorded)))
}

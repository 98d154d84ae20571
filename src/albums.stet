// The atelier's shelf of albums.
import calls { Edit, Seen }
import server/backend { Staff, Tx, User }
import ../share/bilingual { Bilingual }
import ../share/binding { Binding }
import ../share/editions { LonePage }
import ../share/painting { Painting }
import ../share/placement { Standing, count_approved, count_awaited }
import ./access
import ./account
import ./album { Album, Answer, Release }
import ./events { Deed, Event }
import ./history
import ./state { State }

pub data Summary {
  key id: Text,
  title: Bilingual,
  painting_count: Int,
  approved_count: Int,
  awaited_count: Int,  // the user's own paintings that they haven't answered for
  released_at: Moment?,
}

// All that an album's screens draw. The page lays out the editions itself, by the code in share/.
pub data Plan {
  id: Text,
  title: Bilingual,
  binding: Binding,
  lone_page: LonePage,
  paintings: List<Painting>,
  standings: List<Standing>,       // in the same order
  painters: Map<Text, Bilingual>,  // their names, by id
  requests: Map<Text, Text>,       // the notes that this user may read, by painting id
  released_at: Moment?,
  my_id: Text,
  may_plan: Bool,
}

// All that an album prints, as the master saw it when they chose to release or delete it.
pub data Contents {
  id: Text,
  title: Bilingual,
  paintings: List<Painting>,
  painters: Map<Text, Bilingual>,
  binding: Binding = :loose,  // A page from before there were bindings sends none, and shows this.
  lone_page: LonePage = :even,  // Likewise for one from before lone paintings moved.
}

// The newest comes first.
export query list(user: User, db: State) -> List<Summary> {
  db.albums.all().reversed().map(row => summarize(row.key(), row.value(), user))
}

fn summarize(id: Str, album: Album, user: User) -> Summary {
  standings = album.standings()
  Summary {
    id,
    title: album.title,
    painting_count: standings.size,
    approved_count: count_approved(standings),
    awaited_count: count_awaited(standings, user.id),
    released_at: album.release?.at,
  }
}

export query plan(user: User, db: State, id: Text) -> Plan {
  // Every screen is drawn from this, so it has to be the album as it's saved.
  claim succeeds == (db.albums.row(id) is not none)
  claim if succeeds and db.albums.row(id) is some(saved) {
    result.title == saved.title
      and result.binding == saved.binding
      and result.lone_page == saved.lone_page()
      and result.paintings == saved.paintings
      and result.painters == painters_of(db, saved)
      and result.standings == saved.standings()
      and result.released_at == saved.release?.at
  }

  album = access.album_to_read(db, user, id)
  Plan {
    id,
    title: album.title,
    binding: album.binding,
    lone_page: album.lone_page(),
    paintings: album.paintings,
    standings: album.standings(),
    painters: painters_of(db, album),
    requests: open_requests(db, user, id, album),
    released_at: album.release?.at,
    my_id: user.id,
    may_plan: access.is_master(user) and album.release is none,
  }
}

fn painters_of(db: State, album: Album) -> Map<Text, Bilingual> {
  claim if album.release is some(release) { result == release.painters }

  if album.release is some(release) { return release.painters }
  ids = album.paintings.map(painting => painting.work.painter_id)
  Map.of(ids.map(id => (id, account.name_of(db, id))), named => named)
}

// The notes are read in a list's `map`, which the proof in privacy.stet can follow.
fn open_requests(db: State, user: User, album_id: Str, album: Album) -> Map<Text, Text> {
  notes = album.answers.map(answer => match answer.verdict {
    :change_requested(note_id) => access.note(db, user, album_id, note_id)
    :approved => none
  })

  by_painting(album.answers, notes)
}

fn by_painting(answers: [Answer], notes: [Text?]) -> Map<Text, Text> {
  var requests = Map<Text, Text>()
  for i, note in notes {
    if note is some(text) { requests[answers[i].placement.work.id] = text }
  }

  requests
}

export mutation begin(_: Staff, edit db: State, edit tx: Tx, title: Bilingual) -> Text {
  (id, album) = (tx.new_id(), Album { title: title.accepted() })
  db.albums.insert(id, album)
  history.record(edit db, edit tx, id, Event { deed: :began, title: album.title })
  id
}

export mutation rename(
  master: Staff,
  edit db: State,
  edit tx: Tx,
  id: Text,
  change: Edit<Bilingual>,
) -> Bilingual {
  album = access.album_to_plan(db, master, id)
  title = change.over(album.title).accepted()
  if title != album.title {
    db.albums.put(id, Album { ..album, title })
    history.record(edit db, edit tx, id, Event { deed: :renamed, title })
  }

  title
}

export mutation set_binding(
  master: Staff,
  edit db: State,
  edit tx: Tx,
  id: Text,
  seen: Seen<Binding>,
  binding: Binding,
) {
  claim succeeds
    == ((old db).albums.row(id) is some(was) and was.release is none and was.binding == seen.value)

  // Nothing else about the album changes, so every answer stands.
  claim if succeeds {
    (old db).albums.row(id) is some(was) and db.albums.row(id) == Album { ..was, binding }
  }

  // A new entry says from which binding to which.
  claim if succeeds and binding != seen.value {
    any entry_id: Text {
      (old db).history.row((id, entry_id)) is none
        and db.history.row((id, entry_id))?.event.deed == Deed.changed_binding(seen.value, binding)
    }
  }

  album = access.album_to_plan(db, master, id)
  seen.check_unchanged(album.binding)
  if binding == album.binding { return }
  db.albums.put(id, Album { ..album, binding })
  deed = Deed.changed_binding(album.binding, binding)
  history.record(edit db, edit tx, id, Event { deed, title: album.title })
}

export mutation release(master: Staff, edit db: State, edit tx: Tx, seen: Seen<Contents>) {
  // It's refused only for a reason that the master can see, and what's released is what they saw.
  claim succeeds
    == ((old db).albums.row(seen.value.id) is some(was)
      and was.release is none
      and was.title == seen.value.title
      and was.binding == seen.value.binding
      and was.lone_page() == seen.value.lone_page
      and was.paintings == seen.value.paintings
      and painters_of(old db, was) == seen.value.painters
      and not was.paintings.is_empty()
      and was.is_all_approved())
  claim if succeeds {
    db.albums.row(seen.value.id) is some(now)
      and now.release is some(released)
      and released.painters == seen.value.painters
      and now.title == seen.value.title
      and now.binding == seen.value.binding
      and released.lone_page == seen.value.lone_page
      and now.paintings == seen.value.paintings
  }

  var album = album_as_seen(db, master, seen)
  album.check_agreed()
  album.release = Release {
    at: tx.now,
    painters: painters_of(db, album),
    lone_page: album.lone_page(),
  }

  db.albums.put(seen.value.id, album)
  history.record(edit db, edit tx, seen.value.id, Event { deed: :released, title: album.title })
}

export mutation delete(master: Staff, edit db: State, seen: Seen<Contents>) {
  id = seen.value.id
  _ = album_as_seen(db, master, seen)
  db.albums.remove(id)
  _ = db.history.remove_range(:under(id))
  _ = db.pictures.remove_range(:under(id))
  _ = db.notes.remove_range(:under(id))
}

fn album_as_seen(db: State, master: Staff, seen: Seen<Contents>) -> Album {
  id = seen.value.id
  album = access.album_to_plan(db, master, id)
  Album { title, paintings, binding, .. } = album
  (painters, lone_page) = (painters_of(db, album), album.lone_page())
  seen.check_unchanged(Contents { id, title, paintings, painters, binding, lone_page })
  album
}

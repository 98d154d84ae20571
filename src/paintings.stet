// How the master lists an album's paintings and puts them in order. In each call, `warned` has the
// ids of the answers that the master was told that it would undo.
import calls { Edit, Seen }
import server/backend { Staff, Tx }
import ../share/details { Details, details_of }
import ../share/forecast { answers_lost }
import ../share/painting { Painting, have_distinct_ids, ids_of, in_order }
import ../share/placement { AnswerId }
import ./access
import ./account
import ./album { forecast_holds, undoes_only, was_forecast }
import ./events { Event, Handover }
import ./history
import ./state { State }

// An album is saved and sent whole, so it can't be allowed to grow without end.
const max_paintings = 300

// The new painting goes last. This returns its id.
export mutation add(
  master: Staff,
  edit db: State,
  edit tx: Tx,
  album_id: Text,
  warned: List<AnswerId>,
  details: Details,
) -> Text {
  var paintings = access.album_to_plan(db, master, album_id).paintings
  if paintings.size >= max_paintings { fail calls.invalid("This album is full.") }
  check_painter(tx, details.painter_id)
  added = details.to_painting(tx.new_id())
  if ids_of(paintings).has(added.work.id) { panic("a new id has never been used") }
  paintings.push(added)
  event = Event { deed: :added, title: added.work.title }
  replan(edit db, edit tx, master, album_id, paintings, warned, event)
  added.work.id
}

export mutation update(
  master: Staff,
  edit db: State,
  edit tx: Tx,
  album_id: Text,
  painting_id: Text,
  warned: List<AnswerId>,
  change: Edit<Details>,
) -> Details {
  // If a painting changes hands, a new entry says from whom to whom.
  claim if succeeds
      and (old db).albums.row(album_id) is some(was)
      and db.albums.row(album_id) is some(now) {
    every i in 0..was.paintings.size {
      (from, to) = (was.paintings[i].work.painter_id, now.paintings[i].work.painter_id)
      handover = Handover { from: account.name_of(db, from), to: account.name_of(db, to) }
      from == to or any id: Text {
        (old db).history.row((album_id, id)) is none
          and db.history.row((album_id, id))?.event.handover == handover
      }
    }
  }

  album = access.album_to_plan(db, master, album_id)
  at = album.position_of(painting_id)
  saved = album.paintings[at]
  edited = change.over(details_of(saved)).applied_to(saved)
  var event = Event { deed: :edited, title: edited.work.title }
  if edited.work.painter_id != saved.work.painter_id {
    check_painter(tx, edited.work.painter_id)
    event.handover = Handover {
      from: account.name_of(db, saved.work.painter_id),
      to: account.name_of(db, edited.work.painter_id),
    }
  }

  var paintings = album.paintings
  paintings[at] = edited
  replan(edit db, edit tx, master, album_id, paintings, warned, event)
  details_of(edited)
}

export mutation remove(
  master: Staff,
  edit db: State,
  edit tx: Tx,
  album_id: Text,
  seen: Seen<Painting>,
  warned: List<AnswerId>,
) {
  album = access.album_to_plan(db, master, album_id)
  at = album.position_of(seen.value.work.id)
  seen.check_unchanged(album.paintings[at])
  var paintings = album.paintings
  work = paintings.remove(at).work
  event = Event { deed: :removed, title: work.title }

  // It goes without saying that the painting takes its own answer with it.
  own_answer = album.standings()[at].answer_id()
  replan(edit db, edit tx, master, album_id, paintings, warned + [own_answer], event)
}

// Both lists are of ids. `seen` is the order that the master means to replace.
export mutation reorder(
  master: Staff,
  edit db: State,
  edit tx: Tx,
  album_id: Text,
  seen: Seen<List<Text>>,
  order: List<Text>,
  warned: List<AnswerId>,
) {
  // What's saved is the same paintings, in the order that the master asked for.
  claim if succeeds {
    (old db).albums.row(album_id) is some(was)
      and db.albums.row(album_id) is some(now)
      and is_permutation(now.paintings, was.paintings)
      and (if have_distinct_ids(was.paintings) { ids_of(now.paintings) == order })
  }

  album = access.album_to_plan(db, master, album_id)
  seen.check_unchanged(ids_of(album.paintings))
  if order.sorted() != seen.value.sorted() {
    fail calls.invalid("The new order has to have each of the album's paintings once.")
  }

  event = Event { deed: :reordered, title: album.title }
  replan(edit db, edit tx, master, album_id, in_order(album.paintings, order), warned, event)
}

// Every change to an album's paintings is saved here.
pub fn replan(
  edit db: State,
  edit tx: Tx,
  master: Staff,
  album_id: Str,
  take paintings: List<Painting>,
  warned: [AnswerId],
  event: Event,
) {
  claim if succeeds {
    (old db).albums.row(album_id) is some(was)
      and db.albums.row(album_id) is some(now)
      and now.paintings == paintings
      and (if was.is_sound() { was_forecast(was, now) and undoes_only(warned, was, now) })
  }

  var album = access.album_to_plan(db, master, album_id)
  if paintings == album.paintings {
    proof forecast_holds(album, album)
    return
  }

  if answers_lost(album.standings(), paintings).any(it => not warned.has(it.answer_id())) {
    fail calls.invalid("That would undo an answer that you weren't warned of. Please try again.")
      .with_code("unwarned")
  }

  asked_again = album.replan(paintings).map(work => work.title)
  db.albums.put(album_id, album)
  history.record(edit db, edit tx, album_id, Event { ..event, asked_again })
  for key in db.pictures.all().under(album_id).keys() {
    prove key.0 == album_id
    if not album.paintings.any(it => it.work.picture_id == key.1) { db.pictures.remove(key) }
  }
}

// A painting by someone who can't sign in could never be approved.
fn check_painter(tx: Tx, painter_id: Str) {
  if tx.members.get(painter_id)?.disabled != false {
    fail calls.invalid("Choose a painter who belongs to the atelier.", field: "painter_id")
  }
}

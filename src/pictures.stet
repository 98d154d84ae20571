// The pictures of paintings. A painting with a new picture is a different one, to its painter and
// its neighbor, so a saved picture is never rewritten: a new one gets a new id.
import calls { Seen }
import server/backend { After, Request, Staff, Tx }
import server/backend_uploads { SavedFile }
import server/http
import ../share/painting { Painting }
import ../share/placement { AnswerId }
import ./access
import ./events { Event }
import ./paintings
import ./state { database, State }

// `replaced_id` is the picture that the master saw, if the painting had one.
export mutation set(
  _: Staff,
  album_id: Text,
  painting_id: Text,
  replaced_id: Text?,
  warned: List<AnswerId>,
  picture: calls.Upload<5_000_000>,
) -> After<NewPicture, ()> {
  run in background

  After(NewPicture { album_id, painting_id, replaced_id, warned, picture })
}

data NewPicture {
  album_id: Text,
  painting_id: Text,
  replaced_id: Text?,
  warned: List<AnswerId>,
  picture: calls.Upload<5_000_000>,
}

NewPicture is backend_uploads.Change {
  fn save(self, master: Staff, edit db: State, edit tx: Tx, file: SavedFile) {
    if not file.is_picture() { fail calls.invalid("Choose a JPEG, PNG or WebP picture.") }
    album = access.album_to_plan(db, master, @album_id)
    if album.paintings[album.position_of(@painting_id)].work.picture_id != @replaced_id {
      fail calls.invalid("This painting's picture has changed since you saw it. Please try again.")
    }

    picture_id = tx.new_id()
    db.pictures.insert((@album_id, picture_id), file)
    change_picture(edit db, edit tx, master, @album_id, @painting_id, picture_id, @warned)
  }
}

export mutation clear(
  master: Staff,
  edit db: State,
  edit tx: Tx,
  album_id: Text,
  seen: Seen<Painting>,
  warned: List<AnswerId>,
) {
  album = access.album_to_plan(db, master, album_id)
  painting_id = seen.value.work.id
  seen.check_unchanged(album.paintings[album.position_of(painting_id)])
  change_picture(edit db, edit tx, master, album_id, painting_id, none, warned)
}

fn change_picture(
  edit db: State,
  edit tx: Tx,
  master: Staff,
  album_id: Str,
  painting_id: Str,
  picture_id: Text?,
  warned: [AnswerId],
) {
  album = access.album_to_plan(db, master, album_id)
  at = album.position_of(painting_id)
  var changed = album.paintings
  changed[at].work.picture_id = picture_id
  event = Event { deed: :changed_picture, title: changed[at].work.title }
  paintings.replan(edit db, edit tx, master, album_id, changed, warned, event)
}

pub fn send(
  caller: http.SignedIn<Text>,
  edit out: http.Stream,
  request: Request,
  album_id: Str,
  id: Str,
) {
  folder = database.upload_folder()
  backend_uploads.send(request, caller, database.state(), folder, edit out, (db, user) => {
    access.picture(db, user, album_id, id)
  })
}

// Who may see and do what. Everyone who can sign in was invited by a master, and sees every album.
// An export that only a master may call takes `Staff`.
import calls
import server/backend { Staff, User }
import server/backend_uploads { SavedFile }
import server/private_rows { Private }
import ../share/placement { Placement, placements }
import ./album { Album }
import ./roles { Role }
import ./state { Note, State }

pub fn is_master(user: User) -> Bool { user.role >= Role.master.rank() }

pub fn album_to_read(db: State, _user: User, id: Str) -> Album { find_album(db, id) }

pub fn album_to_plan(db: State, _master: Staff, id: Str) -> Album { unreleased_album(db, id) }

pub fn album_to_answer(db: State, id: Str) -> Album { unreleased_album(db, id) }

// Being a master makes no difference here.
pub fn own_placement(album: Album, user_id: Str, painting_id: Str) -> Placement {
  placement = placements(album.paintings).first_where(it => it.work.id == painting_id)
    else fail calls.not_found("That painting is no longer in the album.")
  if placement.work.painter_id != user_id {
    fail calls.forbidden("Only a painting's own painter can answer for it.")
  }

  placement
}

pub fn picture(db: State, _user: User, album_id: Str, id: Str) -> SavedFile {
  db.pictures.get((album_id, id)) else fail calls.not_found()
}

pub fn note(db: State, user: User, album_id: Str, id: Str) -> Text? {
  note_text(user, db.notes.get((album_id, id)) else panic("a request is saved with its note"))
}

// A request for a change is between its painter and the masters.
pub fn note_text(user: User, stored: Private<Note>) -> Text? {
  claim (result is not none) == (stored.owner == user.id or user.role >= Role.master.rank())

  reader = private_rows.read_as(if is_master(user) { stored.owner } else { user.id })
  stored.read(reader)?.text
}

fn unreleased_album(db: State, id: Str) -> Album {
  album = find_album(db, id)
  if album.release is not none {
    fail calls.invalid("This album has been released, so it can't be changed.")
  }

  album
}

fn find_album(db: State, id: Str) -> Album {
  db.albums.get(id) else fail calls.not_found("There's no such album. It may have been deleted.")
}

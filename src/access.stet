// Who may see and do what. Everyone who can sign in was invited by a master, and sees every album.
// An export that only a master may call takes `Staff`.
import calls
import server/backend { Staff, User }
import ./album { Album }
import ./roles { Role }
import ./state { State }

pub fn is_master(user: User) -> Bool { user.role >= Role.master.rank() }

pub fn album_to_read(db: State, _user: User, id: Str) -> Album { find_album(db, id) }

pub fn album_to_plan(db: State, _master: Staff, id: Str) -> Album { find_album(db, id) }

fn find_album(db: State, id: Str) -> Album {
  db.albums.get(id) else fail calls.not_found("There's no such album. It may have been deleted.")
}

// Who may see and do what. Everyone who can sign in was invited by a master, and sees every album.
// An export that only a master may call takes `Staff`.
import server/backend { User }
import ./roles { Role }

pub fn is_master(user: User) -> Bool { user.role >= Role.master.rank() }

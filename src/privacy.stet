// Proves that the words of a request for a change make no difference to what another painter is
// sent. Nothing calls this code.
import server/backend { User }
import server/private_rows { Private }
import ./albums
import ./history
import ./roles { Role }
import ./state { Note, State }

type Outcome<T, E> = replied(T) | refused(E)

// A refusal could give the words away too, so it's compared as a reply is.
fn outcome<T, E>(query: fn() -> T fails E) -> Outcome<T, E> {
  :replied(query() catch failure { return :refused(failure) })
}

// Rewrites a note, and returns true, unless the user wrote it or is a master. This doesn't ask
// src/access.stet, or a mistake there would change the rule along with the code.
fn rewrite_if_hidden(edit db: State, user: User, key: (Text, Text), other: Note) -> Bool {
  writer_id = db.notes.get(key)?.owner else return false
  if writer_id == user.id or user.role >= Role.master.rank() { return false }
  db.notes.put(key, Private(writer_id, other))
  true
}

pub fn plan_hides_notes(
  edit db: State,
  user: User,
  album_id: Text,
  key: (Text, Text),
  other: Note,
) -> ProofOnly<Bool> fails nothing {
  claim result

  before = outcome(() => albums.plan(user, db, album_id))
  if not rewrite_if_hidden(edit db, user, key, other) { return proof_only(true) }
  after = outcome(() => albums.plan(user, db, album_id))
  proof_only(identical(before, after))
}

pub fn history_hides_notes(
  edit db: State,
  user: User,
  album_id: Text,
  cursor: Text?,
  key: (Text, Text),
  other: Note,
) -> ProofOnly<Bool> fails nothing {
  claim result

  before = outcome(() => history.list(user, db, album_id, cursor))
  if not rewrite_if_hidden(edit db, user, key, other) { return proof_only(true) }
  after = outcome(() => history.list(user, db, album_id, cursor))
  proof_only(identical(before, after))
}

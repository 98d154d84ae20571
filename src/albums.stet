// The atelier's shelf of albums.
import server/backend { Staff, Tx, User }
import ../share/bilingual { Bilingual }
import ./album { Album }
import ./state { State }

pub data Summary { key id: Text, title: Bilingual }

// The newest comes first.
export query list(_user: User, db: State) -> List<Summary> {
  db.albums.all().reversed().map(row => Summary { id: row.key(), title: row.value().title })
}

export mutation begin(_: Staff, edit db: State, edit tx: Tx, title: Bilingual) -> Text {
  id = tx.new_id()
  db.albums.insert(id, Album { title })
  id
}

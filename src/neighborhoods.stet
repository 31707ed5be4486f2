// The neighborhoods that the cooperative serves. Everyone reads them, and the dispatcher keeps
// them.
import calls
import unicode
import server/backend { Staff, Tx, User }
import ./state { Name, Neighborhood, State }

pub data Area { key id: Text, name: Name }

export query list(_: User, db: State) -> List<Area> {
  db.neighborhoods.all().map(row => Area { id: row.key(), name: row.value().name })
}

export mutation add(_: Staff, edit db: State, edit tx: Tx, name: Name) -> Text {
  id = tx.new_id()
  check_name_is_free(db, id, name)
  db.neighborhoods.insert(id, Neighborhood { name })
  id
}

fn check_name_is_free(db: State, id: Str, name: Str) {
  (holder_id, _) = db.neighborhoods.find(it => it.name, unicode.name_key(name)) else return
  if holder_id != id {
    fail calls.invalid("There's already a neighborhood with that name.", field: "name")
  }
}

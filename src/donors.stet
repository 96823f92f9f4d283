// The list of donors, and changes to who is in it.
import server/backend { Staff, Tx, User }
import server/private_rows { Private }
import ./access
import ./donor { Details, Donor }
import ./state { nobody, State }

pub data Summary { key id: Text, name: Text }

export query list(user: User, db: State) -> List<Summary> {
  var summaries = List<Summary>()
  for row in db.donors.all() {
    found = access.read(user, row.value()) else continue
    summaries.push(Summary { id: row.key(), name: found.details.name })
  }

  summaries
}

export mutation add(_: Staff, edit db: State, edit tx: Tx, details: Details) -> Text {
  id = tx.new_id()
  db.donors.insert(id, Private(nobody, Donor { details }))
  id
}

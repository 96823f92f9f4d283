// The gifts that a coordinator records.
import time { Date }
import server/backend { Staff, Tx, User }
import ./access
import ./history { Amount, check_has_happened, Entry, Note }
import ./state { State }

export mutation record(
  staff: Staff,
  edit db: State,
  edit tx: Tx,
  donor_id: Text,
  amount: Amount,
  day: Date,
  note: Note,
) {
  var card = access.card(db, User.of_staff(staff), donor_id)
  check_has_happened(day, db.settings.today(tx.now))
  card.donor.history.push(Entry { event: :gift(amount), day, note, author_id: tx.user_id })
  access.save(edit db, card)
}

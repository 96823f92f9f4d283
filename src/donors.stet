// The list of donors, and changes to who they are and who looks after them.
import calls { Edit, Seen }
import server/backend { Now, Staff, Tx, User }
import server/private_rows { Private }
import ../share/donor_names { are_spaced_alike, name_key }
import ../share/volunteers { nobody }
import ./access { Card }
import ./donor { Details, Donor, SavedDonor, Wishes }
import ./roles { is_coordinator }
import ./state { State }
import ./summary { summarize, Summary }

export query list(user: User, db: State, now: Now) -> List<Summary> {
  today = db.settings.today(now)
  access.cards(db, user).map(card => summarize(db, user, card, today))
}

export mutation add(
  staff: Staff,
  edit db: State,
  edit tx: Tx,
  details: Details,
  volunteer_id: Text,
) -> Text {
  check_name_is_free(db, User.of_staff(staff), details.name)
  check_can_take_donors(tx, volunteer_id)
  id = tx.new_id()
  db.donors.insert(id, Private(volunteer_id, SavedDonor(Donor { details })))
  id
}

export mutation change(
  user: User,
  edit db: State,
  now: Now,
  id: Text,
  typed: Edit<Details>,
) -> Details {
  var card = access.card(db, user, id)
  details = typed.over(card.donor.details)
  access.check_may_change_wishes(
    user,
    card.donor.details.wishes,
    details.wishes,
    db.settings.today(now),
  )
  if details.name != card.donor.details.name {
    access.check_may_rename(user)
    check_name_is_free(db, user, details.name, own_id: id)
    card.donor.edit_value(it => it.former_names.push(it.details.name))
  }

  card.donor.edit_value(it => {
    it.cleared = it.cleared.after(it.details, details)
    it.details = details
  })

  access.save(edit db, card)
  details
}

pub data Assignment { donor_id: Text, volunteer_id: Text }

// `seen` is who had each donor on the coordinator's screen.
export mutation assign(
  staff: Staff,
  edit db: State,
  edit tx: Tx,
  seen: Seen<List<Assignment>>,
  volunteer_id: Text,
) {
  (user, ids) = (User.of_staff(staff), seen.value.map(it => it.donor_id))
  seen.check_unchanged(
    ids.map(id => Assignment {
      donor_id: id,
      volunteer_id: access.card(db, user, id).volunteer_id,
    }),
    message: "Another coordinator has just changed this assignment. Check it, and try again.",
  )
  check_can_take_donors(tx, volunteer_id)
  hand_over(edit db, user, ids, volunteer_id)
}

// Unassigns the donors of someone who has left, so that nobody thinks that they're looked after.
pub fn release(edit db: State, staff: Staff, volunteer_id: Str) {
  user = User.of_staff(staff)
  theirs = access.cards(db, user).filter(card => card.volunteer_id == volunteer_id)
  hand_over(edit db, user, theirs.map(card => card.id), nobody)
}

fn hand_over(edit db: State, user: User, ids: [Text], volunteer_id: Str) {
  for id in ids {
    invariant db.has_same_donors(old db)

    card = access.card(db, user, id)
    access.save(edit db, Card { ..card, volunteer_id })
  }
}

// This is for a donor who was added by mistake.
export mutation remove(staff: Staff, edit db: State, id: Text) {
  card = access.card(db, User.of_staff(staff), id)
  if card.donor.history.any(entry => entry.struck_by is none) {
    fail calls.invalid("This donor has a history. Strike out each entry before you remove them.")
  }

  db.donors.remove(id)
  for mailing_id in db.mailings.all().keys() { db.listings.remove((mailing_id, id)) }
}

// If a donor were in the book twice, one of them could be asked while the other was owed thanks.
fn check_name_is_free(db: State, user: User, name: Str, own_id: Text? = none) {
  claim if succeeds and is_coordinator(user.role) { db.is_free_for(own_id, name) }

  key = name_key(name)
  is_retyped = own_id is some(id) and name_key(access.card(db, user, id).donor.details.name) == key
  for card in access.cards(db, user) {
    other = card.donor.details.name
    if card.id == own_id or name_key(other) != key { continue }

    // A twin in an older book can have their name retyped, if its spacing still tells them apart.
    if not is_retyped or are_spaced_alike(other, name) {
      fail calls.invalid(
        "That name is in the book already. If this is someone else, add their town or an initial.",
        field: "name",
      )
    }
  }
}

fn check_can_take_donors(tx: Tx, volunteer_id: Str) {
  if volunteer_id != nobody and tx.members.get(volunteer_id)?.disabled != false {
    fail calls.invalid("That volunteer is no longer on the team. Choose another.")
  }
}

// Nothing calls this. It proves that `change` takes just the wishes that the user may record.
pub fn records_proper_wishes(user: User, edit db: State, now: Now, id: Text, wishes: Wishes) {
  spec book = old db
  spec today = book.settings.today(now)
  claim succeeds
    == (book.saved_donor(id)?.details.wishes is some(was)
      and (is_coordinator(user.role)
        or (book.is_volunteer_of(user.id, id)
          and (wishes.never_ask or not was.never_ask)
          and ((was.not_before else today) <= today
            or (was.not_before else today) <= (wishes.not_before else today)))))
  claim if succeeds { db.saved_donor(id)?.details.wishes == wishes }

  shown = access.card(db, user, id).donor.details
  _ = change(user, edit db, now, id, Edit.of(shown, Details { ..shown, wishes }))
}

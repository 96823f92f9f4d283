// Requests for money, and their answers.
import calls { Seen }
import time { Date }
import zone
import server/backend { Now, User }
import ./access
import ./donor { Donor }
import ./history { Amount, Entry, gifts_recorded, Note, Outcome }
import ./roles { is_coordinator }
import ./standing { may_be_asked, next_step, open_request, Pacing, welcome_day }
import ./state { State }

pub data Request { amount: Amount?, note: Note }

// `gifts_seen` is how many gifts the volunteer's screen knew of. A later one blocks the request,
// even if someone has since given thanks and an update for it.
export mutation open(
  user: User,
  edit db: State,
  now: Now,
  donor_id: Text,
  gifts_seen: Seen<Int>,
  request: Request,
) {
  var card = access.card_to_ask(db, user, donor_id)
  today = db.settings.today(now)
  gifts_seen.check_unchanged(
    gifts_recorded(card.donor.history),
    message: "A new gift has been recorded since you opened this, so the request wasn't opened.",
  )
  check_is_welcome(card.donor, db.settings.pacing, today)

  event = history.Event.request(request.amount)
  card.add_entry(Entry { event, day: today, note: request.note, author_id: user.id })
  access.save(edit db, card)

  // These are for the proof of `State.rules`: no detail, earlier entry or name has changed.
  prove (old db).saved_donor(donor_id) is some(was)
    and db.saved_donor(donor_id) is some(saved)
    and identical(saved.details, was.details)
    and every at in 0..was.history.size { identical(saved.history[at], was.history[at]) }
  prove every id: Text { db.saved_key(id) == (old db).saved_key(id) }
}

fn check_is_welcome(donor: Donor, pacing: Pacing, today: Date) {
  claim succeeds == (next_step(donor, pacing, today) is :ask)

  name = donor.details.name
  reason: Text = match next_step(donor, pacing, today) {
    :ask => return
    :thank => "{name} hasn't been thanked for their latest gift yet."
    :update => "{name} hasn't heard what their latest gift did yet."
    :await_answer => "{name} has been asked already, and hasn't answered."
    :never_ask => "{name} doesn't want to be asked for money."
    :await_gift => "{name} hasn't given yet, so there's nothing to follow up."
    :wait => {
      day = welcome_day(donor, pacing, today) else panic("a donor only waits for a known day")
      "It's too soon. {name} can be asked from {zone.format("%B %-d, %Y", day.start_of_day())}."
    }
  }

  fail calls.invalid(reason)
}

// Closes a request that didn't lead to a gift. `asked` is the day of the one that the screen
// showed.
export mutation close(
  user: User,
  edit db: State,
  now: Now,
  donor_id: Text,
  asked: Date,
  outcome: Outcome,
  note: Note,
) {
  var card = access.card(db, user, donor_id)
  if open_request(card.donor.history)?.day != asked {
    fail calls.invalid("That request is no longer open.")
  }

  today = db.settings.today(now)
  card.add_entry(Entry { event: :answer(outcome), day: today, note, author_id: user.id })
  access.save(edit db, card)
}

// ## Claims about the mutations. Nothing calls these functions.

// `open` refuses any screen that has missed a gift.
pub fn refuses_old_screen(
  user: User,
  edit db: State,
  now: Now,
  donor_id: Text,
  gifts_seen: Seen<Int>,
  request: Request,
) {
  claim if succeeds {
    (old db).saved_donor(donor_id) is some(asked)
      and gifts_seen.value == asked.history.count(entry => entry.event is :gift(_))
  }

  open(user, edit db, now, donor_id, gifts_seen, request)
}

// `open` accepts every proper request and no other, and saves it as it was sent.
pub fn opens_proper_request(
  user: User,
  edit db: State,
  now: Now,
  donor_id: Text,
  gifts_seen: Int,
  request: Request,
) {
  spec book = old db
  spec today = book.settings.today(now)
  spec opened = Entry {
    event: :request(request.amount),
    day: today,
    note: request.note,
    author_id: user.id,
  }

  claim succeeds
    == (book.saved_donor(donor_id) is some(asked)
      and book.is_volunteer_of(user.id, donor_id)
      and gifts_seen == asked.history.count(entry => entry.event is :gift(_))
      and may_be_asked(asked, book.settings.pacing, today))
  claim if succeeds { db.only_logs(book, donor_id, opened) }

  open(user, edit db, now, donor_id, Seen.of(gifts_seen), request)
  prove db.donors.differs_only_at(book.donors, donor_id)
  prove identical(db, State { ..book, donors: db.donors })
  prove db.is_volunteer_of(user.id, donor_id)
  prove book.saved_donor(donor_id) is some(was)
    and db.saved_donor(donor_id) is some(saved)
    and identical(saved.details, was.details)
    and identical(saved.history, was.history + [opened])
}

// `close` takes an answer just while that day's request is open, and leaves none open.
pub fn closes_open_request(
  user: User,
  edit db: State,
  now: Now,
  donor_id: Text,
  asked: Date,
  outcome: Outcome,
  note: Note,
) {
  spec book = old db
  spec today = book.settings.today(now)
  claim succeeds
    == (book.saved_donor(donor_id) is some(saved)
      and (book.is_volunteer_of(user.id, donor_id) or is_coordinator(user.role))
      and open_request(saved.history)?.day == asked)
  claim if succeeds {
    db.only_logs(book, donor_id, Entry {
      event: :answer(outcome),
      day: today,
      note,
      author_id: user.id,
    })
  }

  claim if succeeds {
    db.saved_donor(donor_id) is some(saved) and open_request(saved.history) is none
  }

  close(user, edit db, now, donor_id, asked, outcome, note)
  prove db.donors.differs_only_at(book.donors, donor_id)
  prove identical(db, State { ..book, donors: db.donors })
}

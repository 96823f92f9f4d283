// The proofs leave out how long a reply takes. A clock is too noisy for a test, so these count the
// memory that a call asks for, which grows with each donor that it copies.
import sim
import server/backend
import ./donor { Donor }
import ./history { date, gift }

const now = date("2027-03-01").start_of_day()

// Ruth is Ann's, and the others are Bo's or nobody's.
fn book_with(other_count: Int) -> State {
  var book = State {}
  for n in 0..=other_count {
    (id, owner) = if n == 0 {
      ("ruth", "ann")
    } else {
      ("other {n}", if n % 2 == 0 { "bo" } else { nobody })
    }

    donor = Donor { details: Details { name: id }, history: [gift("2027-01-05")] }
    book.donors.insert(id, Private(owner, SavedDonor(donor)))
  }

  book
}

test "a volunteer's list takes no more work for other people's donors" {
  ann = backend.fake_user("ann")
  (small, large) = (book_with(0), book_with(500))
  expect sim.bytes_allocated(() => { _ = donors.list(ann, large, now) })
    <= sim.bytes_allocated(() => { _ = donors.list(ann, small, now) })
}

// A save copies a little more in a larger table, but far less than a byte for each donor.
test "no call of a volunteer's does, whether it's about their own donor or another's" {
  (ann, id, call) = (backend.fake_user("ann"), each("ruth", "other 2", "made-up"), each(0..8))
  var costs = List<Int>()
  for other_count in [2, 5_000] {
    var book = book_with(other_count)
    costs.push(sim.bytes_allocated(() => make_call(call, ann, edit book, id) catch _ {}))
  }

  expect costs[1] - costs[0] < 5_000
}

fn make_call(call: Int, user: User, edit book: State, id: Text) {
  (today, was) = (date("2027-03-01"), Details { name: id })
  contact = Contact { channel: :call, day: today, note: "" }
  match call {
    0 => _ = donors.list(user, book, now)
    1 => _ = donors.change(user, edit book, now, id, Edit.of(was, Details { ..was, phone: "555" }))
    2 => _ = donors.change(user, edit book, now, id, Edit.of(was, Details { name: "other 1" }))
    3 => _ = contacts.log(user, edit book, now, id, Seen.of(1), :thanks, contact)
    4 => requests.open(user, edit book, now, id, Seen.of(1), Request { amount: none, note: "" })
    5 => requests.close(user, edit book, now, id, today, :declined, "")
    6 => _ = contacts.unthanked(user, book, id)
    else => {
      lines = timeline.profile(user, book, now, id).lines
      timeline.strike(user, edit book, now, id, Seen.of(lines[0]))
    }
  }
}

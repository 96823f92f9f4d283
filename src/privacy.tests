// The proofs leave out how long a reply takes. A clock is too noisy for a test, so these count the
// memory that a call asks for, which grows with each donor that it copies.
import sim
import server/backend
import ./history { date, gift }

const now = date("2027-03-01").start_of_day()

// Ruth is Ann's, and the others are Bo's or nobody's.
fn book_with(other_count: Int) -> State {
  var book = State {}
  for n in 0..=other_count {
    (id, owner) = if n == 0 {
      ("ruth", "ann")
    } else {
      ("other {n}", if n % 2 == 0 { "bo" } else { nobody })
    }

    donor = Donor { details: Details { name: id }, history: [gift("2027-01-05")] }
    book.donors.insert(id, Private(owner, donor))
  }

  book
}

test "a volunteer's list takes no more work for other people's donors" {
  ann = backend.fake_user("ann")
  (small, large) = (book_with(0), book_with(500))
  expect sim.bytes_allocated(() => { _ = donors.list(ann, large, now) })
    == sim.bytes_allocated(() => { _ = donors.list(ann, small, now) })
}

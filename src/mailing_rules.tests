// These tests break each of a mailing's rules on purpose, with the helpers in state.tests.
import ./donor { Details }
import ./history { date, gift, Stamp, struck, thanks }
import ./mailing { Figures }

const winter = Mailing {
  title: "Winter",
  reason: :thanks,
  medium: :letter,
  drawn_up: date(today),
  left_off_count: 0,
}

const sent = Sent { day: date(today), author_id: "cora", logged_at: date(today).start_of_day() }

const ruths_listing = Listing {
  gifts_recorded: 1,
  figures: Figures { count: 1, total: 50, latest: date("2027-01-05"), purpose: "" },
}

const mailed = Entry {
  ..thanks(today),
  author_id: "cora",
  mailing: Frozen.of(Stamp { id: "winter", title: "Winter" }),
}

// Ruth and Sam each have one gift. With `has_draft`, Ruth is on the draft "winter".
fn small_book(has_draft: Bool = true) -> State {
  var book = State {}
  for name in ["ruth", "sam"] {
    book.donors.put(name, row_of("ann", Donor {
      details: Details { name },
      history: cared_for[..1],
    }))
  }

  if has_draft {
    book.mailings.put("winter", winter)
    book.listings.put(("winter", "ruth"), ruths_listing)
  }

  book
}

fn add_entry(edit book: State, id: Text, entry: Entry) {
  var donor = copy_of_donor(book.donors.get(id)) else panic("they aren't in the book")
  donor.history.push(entry)
  book.donors.put(id, row_of("ann", donor))
}

fn mark_sent(edit book: State) { book.mailings.put("winter", Mailing { ..winter, sent }) }

fn log_winter(edit book: State) {
  mark_sent(edit book)
  add_entry(edit book, "ruth", mailed)
}

fn skip_ruth(edit book: State) {
  book.listings.put(("winter", "ruth"), Listing { ..ruths_listing, skipped: :new_gift })
}

test "only a coordinator changes a mailing" {
  (user_id, book) = (each("ann", "cora"), small_book())
  expect may_edit(book, user_id, it => it.mailings.put("spring", winter)) == (user_id == "cora")
  expect may_edit(book, user_id, it => it.listings.remove(("winter", "ruth")))
    == (user_id == "cora")
}

test "a list starts with each donor's true count of gifts, and then nobody joins it and no row changes" {
  count = each(0..3)
  expect (count == 1) == may_edit(small_book(has_draft: false), book => {
    book.mailings.put("winter", winter)
    book.listings.put(("winter", "ruth"), Listing { ..ruths_listing, gifts_recorded: count })
  })

  expect not may_edit(small_book(), book => book.listings.put(("winter", "sam"), ruths_listing))
  expect not may_edit(small_book(), book => {
    mark_sent(edit book)
    book.listings.put(("winter", "ruth"), Listing {
      ..ruths_listing,
      gifts_recorded: 2,
      skipped: :new_gift,
    })
  })
}

test "a mailing is logged whole, with one entry for each donor on its list who isn't skipped" {
  expect may_edit(small_book(), book => log_winter(edit book))
  expect may_edit(small_book(), book => {
    mark_sent(edit book)
    skip_ruth(edit book)
  })

  expect not may_edit(small_book(), book => mark_sent(edit book))
  expect not may_edit(small_book(), book => add_entry(edit book, "ruth", mailed))
  expect not may_edit(small_book(), book => {
    log_winter(edit book)
    skip_ruth(edit book)
  })

  expect not may_edit(small_book(), book => {
    log_winter(edit book)
    add_entry(edit book, each("ruth", "sam"), mailed)
  })
}

test "a mailing gives no entry to a donor with a gift since its list was drawn up" {
  var book = small_book()
  late = Entry { ..gift("2026-01-01"), author_id: "cora" }
  expect not may_edit(book, it => {
    add_entry(edit it, "ruth", late)
    log_winter(edit it)
  })

  add_entry(edit book, "ruth", each(late, struck(late)))
  expect not may_edit(book, it => log_winter(edit it))
}

test "a past mailing can be struck out, but not logged again, reopened, trimmed or removed" {
  var book = small_book()
  log_winter(edit book)
  struck_out = Mailing { ..winter, sent: Sent { ..sent, struck_by: "cora" } }
  expect may_edit(book, it => it.mailings.put("winter", struck_out))
  expect not may_edit(book, it => log_winter(edit it))
  expect not may_edit(book, it => it.mailings.put("winter", winter))
  expect not may_edit(book, it => it.mailings.remove("winter"))
  expect not may_edit(book, it => it.listings.remove(("winter", "ruth")))
  expect not may_edit(book, it => it.mailings.put("spring", struck_out))
  expect not may_rewrite("cora", [mailed], [Entry { ..mailed, mailing: none }])

  book.mailings.put("winter", struck_out)
  expect not may_edit(book, it => mark_sent(edit it))
}

// A donor's history is a list of entries, in the order that they were logged. Each also has the day
// that it happened, which may be earlier than that of the entry before it.
import calls
import time { Date }

pub type Money = Decimal(2)

// The upper limit keeps any total far from overflowing.
pub type Amount = Money
  where 0 < it <= 1_000_000_000, "Enter an amount above zero, up to a billion."

pub type Note = Text where it.char_count() <= 1_000, "Keep this to 1,000 characters."

pub type Channel = call | letter | email | visit

// How a request ended, if it wasn't with a gift.
pub type Outcome = declined | no_reply

pub type Event =
  | gift(Amount)
  | thanks(Channel)
  | update(Channel)
  | request(Amount?)
  | answer(Outcome)

pub type Kind = gift | thanks | update | request | answer

pub table Event.kind(self) -> Kind {
  :gift(_)    => :gift
  :thanks(_)  => :thanks
  :update(_)  => :update
  :request(_) => :request
  :answer(_)  => :answer
}

// The mailing that an entry came from.
pub data Stamp { id: Text, title: Text }

// `struck_by` is the id of whoever struck the entry out as a mistake. `first_amount` is what a gift
// was recorded as, if that has been corrected since.
pub data Entry {
  event: Event,
  day: Date,
  note: Note = "",
  author_id: Text,
  struck_by: Text? = none,
  first_amount: Amount? = none,
  mailing: Frozen<Stamp>? = none,  // A pointer keeps every other entry small.
}

// An entry that's struck out counts as nothing.
pub fn Entry.counts_as(self, kind: Kind) -> Bool { @struck_by is none and @event.kind() == kind }

// Most claims share `counts_as` with the code, so a slip in it would otherwise leave them true.
pub proof fn entry_counts_as_what_it_is(entry: Entry) {
  spec stands = entry.struck_by is none
  claim entry.counts_as(:gift) == (stands and entry.event is :gift(_))
  claim entry.counts_as(:thanks) == (stands and entry.event is :thanks(_))
  claim entry.counts_as(:update) == (stands and entry.event is :update(_))
  claim entry.counts_as(:request) == (stands and entry.event is :request(_))
  claim entry.counts_as(:answer) == (stands and entry.event is :answer(_))
}

pub fn Entry.stands_from(self, mailing_id: Str) -> Bool {
  @struck_by is none and @mailing?.id == mailing_id
}

pub fn Entry.given(self) -> Money {
  if @struck_by is none and @event is :gift(amount) { amount } else { 0 }
}

// Each gift counts once in its own year, unless it's struck out.
pub spec fn cents_given(entries: [Entry], year: Int) -> Int {
  entries.sum(entry => match entry.event {
    :gift(amount) if entry.struck_by is none and entry.day.year == year => amount.units
    else => 0
  })
}

// Of two gifts on one day, this is the one that was recorded last.
pub fn latest_gift(history: [Entry]) -> Entry? {
  day = try latest_day(history, :gift)
  history.last_where(entry => entry.counts_as(:gift) and entry.day == day)
}

pub fn latest_day(history: [Entry], kind: Kind) -> Date? {
  claim (result is none) == (every entry in history { not entry.counts_as(kind) })
  claim if result is some(day) {
    (any entry in history { entry.counts_as(kind) and entry.day == day })
      and (every entry in history {
        if entry.counts_as(kind) { entry.day <= day }
      })
  }

  history.filter(entry => entry.counts_as(kind)).map(entry => entry.day).max()
}

// This counts the gifts that are struck out too, so it only ever goes up. A screen that shows the
// same number has therefore missed no gift.
pub fn gifts_recorded(history: [Entry]) -> Int { history.count(entry => entry.event is :gift(_)) }

pub fn check_has_happened(day: Date, today: Date) {
  if day > today {
    fail calls.invalid("That day hasn't come yet.", field: "day")
  }

  // A browser's date field takes a year that's typed as 26 to be 26 AD.
  if day.year < 1900 { fail calls.invalid("Check the year.", field: "day") }
}

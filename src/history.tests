// Short ways to write a history. Ann is the author of every entry.

pub fn date(text: Str) -> Date { Date.parse(text) else panic("that isn't a date") }

fn on(day: Str, event: Event) -> Entry { Entry { event, day: date(day), author_id: "ann" } }

pub fn gift(day: Str, amount: Amount = 50) -> Entry { on(day, :gift(amount)) }
pub fn thanks(day: Str) -> Entry { on(day, :thanks(:call)) }
pub fn update(day: Str) -> Entry { on(day, :update(:letter)) }
pub fn request(day: Str) -> Entry { on(day, :request(none)) }
pub fn answer(day: Str, outcome: Outcome = :no_reply) -> Entry { on(day, :answer(outcome)) }
pub fn struck(entry: Entry) -> Entry { Entry { ..entry, struck_by: "ann" } }

test "the latest day goes by the date, and leaves out what's struck out" {
  entries = [
    gift("2027-02-01"), gift("2026-05-01"), struck(gift("2027-02-20")), thanks("2027-02-21"),
  ]
  expect latest_day(entries, :gift) == date("2027-02-01")
  expect latest_day(entries, :request) is none
}

test "the latest gift has the latest date, and of two on that day it's the one recorded last" {
  entries = [gift("2027-02-01", 1), gift("2027-02-01", 2), gift("2026-05-01", 3)]
  expect latest_gift(entries) == entries[1]
}

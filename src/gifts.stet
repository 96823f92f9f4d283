// The gifts that a coordinator records.
import csv
import fields
import time { Date }
import server/backend { Now, Staff, Tx, User }
import ../share/searching
import ./access
import ./history { Amount, cents_given, check_has_happened, Entry, Money, Note }
import ./roles { is_coordinator }
import ./state { State }

export mutation record(
  staff: Staff,
  edit db: State,
  edit tx: Tx,
  donor_id: Text,
  amount: Amount,
  day: Date,
  note: Note,
) {
  var card = access.card(db, User.of_staff(staff), donor_id)
  check_has_happened(day, db.settings.today(tx.now))
  card.add_entry(Entry { event: :gift(amount), day, note, author_id: tx.user_id })
  access.save(edit db, card)
}

pub data Gift {
  key id: Text,
  donor_id: Text,
  donor: Text,
  day: Date,
  amount: Money,
  purpose: Text,
  search_alias: searching.Alias,  // Only the table's search reads this.
}

pub Gift is fields.Fields

// `years` are those to choose from, newest first.
pub data Ledger { year: Int, years: List<Int>, gifts: List<Gift>, total: Money }

// With no year, this gives the present one.
export query ledger(staff: Staff, db: State, now: Now, chosen_year: Int?) -> Ledger {
  spec book = access.cards_for(User.of_staff(staff), db.donors.entries())
  claim if succeeds {
    result.total.units == book.sum(card => cents_given(card.donor.history, result.year))
  }

  this_year: Int = db.settings.today(now).year
  year = chosen_year else this_year
  every_gift = all_gifts(db, staff)
  gifts = every_gift.filter(gift => gift.day.year == year)

  var years = List<Int>()
  for other in [year, this_year] + every_gift.map(gift => Int(gift.day.year)) {
    if not years.has(other) { years.push(other) }
  }

  Ledger { year, years: years.sorted().reversed(), gifts, total: gifts.sum(gift => gift.amount) }
}

// A year's gifts as CSV, with the headings that an import reads.
export query sheet(staff: Staff, db: State, year: Int) -> Text {
  var writer = csv.Writer.for_people(',', [:words, :general, :general, :words])
  writer.write_row(["Donor", "Date", "Amount", "Purpose"])
  for gift in all_gifts(db, staff).filter(it => it.day.year == year).sorted_by(it => it.day) {
    writer.write_row([gift.donor, "{gift.day}", "{gift.amount}", gift.purpose])
  }

  // Excel needs the byte-order mark to show accents.
  "\u{feff}{writer.take_text()}"
}

fn all_gifts(db: State, staff: Staff) -> List<Gift> {
  spec book = access.cards_for(User.of_staff(staff), db.donors.entries())
  claim every year: Int {
    cents_listed(result, year) == book.sum(card => cents_given(card.donor.history, year))
  }

  var gifts = List<Gift>()
  for at, card in access.cards(db, User.of_staff(staff)) {
    invariant every year: Int {
      cents_listed(gifts, year) == book[..at].sum(it => cents_given(it.donor.history, year))
    }

    gifts.append(gifts_of(card))
  }

  gifts
}

fn gifts_of(card: access.Card) -> List<Gift> {
  claim every year: Int {
    cents_listed(result, year) == cents_given(card.donor.history, year)
  }

  var gifts = List<Gift>()
  for position, entry in card.donor.history {
    if not entry.counts_as(:gift) { continue }
    gifts.push(Gift {
      id: "{card.id}-{position}",
      donor_id: card.id,
      donor: card.donor.details.name,
      day: entry.day,
      amount: entry.given(),
      purpose: entry.note,
      search_alias: searching.alias([card.donor.details.name, entry.note]),
    })
  }

  gifts
}

spec fn cents_listed(gifts: [Gift], year: Int) -> Int {
  gifts.sum(gift => if gift.day.year == year { gift.amount.units } else { 0 })
}

// Nothing calls this. It proves that `record` takes every proper gift, and saves it as it was sent.
pub fn records_proper_gift(
  staff: Staff,
  edit db: State,
  edit tx: Tx,
  donor_id: Text,
  amount: Amount,
  day: Date,
  note: Note,
) {
  spec book = old db
  claim if is_coordinator(User.of_staff(staff).role) {
    succeeds
      == (book.saved_donor(donor_id) is not none
        and 1900 <= day.year
        and day <= book.settings.today(old tx.now))
  }

  claim if succeeds {
    db.only_logs(book, donor_id, Entry { event: :gift(amount), day, note, author_id: tx.user_id })
  }

  record(staff, edit db, edit tx, donor_id, amount, day, note)
}

// Which of a sheet's gifts the book has already.
import time { Date }
import ../donor { Donor }
import ../history { Amount, Entry }
import ./gift_sheet { SheetRow }

// Returns the rows whose gifts these donors lack. Each gift of theirs accounts for one row with the
// same day and amount, so a sheet can be imported again as it grows.
pub fn new_gifts(donors: [Frozen<Donor>], rows: [SheetRow]) -> List<SheetRow> {
  var pairings = Map<Date, Pairing>()
  for donor in donors {
    for entry in donor.history { pairings.get_or_insert(entry.day, Pairing {}).add(entry) }
  }

  var added = List<SheetRow>()
  for row in rows {
    edit pairing = pairings.get_or_insert(row.date, Pairing {})
    var tried = Set<Int>()
    if not pairing.account_for(row.amount, edit tried) { added.push(row) }
  }

  added
}

// One donor's gifts of one day. `spare` counts those that were never corrected and have no row yet.
type Pairing { spare: Map<Amount, Int> = Map(), corrected: List<Corrected> = [] }

// `row` is the amount in the row that the gift accounts for.
data Corrected { first: Amount, now: Amount, row: Amount? = none }

// A gift still matches once it's struck out or corrected, or the mistake would come back.
fn Pairing.add(edit self, entry: Entry) {
  :gift(now) = entry.event else return
  match entry.first_amount {
    some(first) => @corrected.push(Corrected { first, now })
    none => @spare.get_or_insert(now, 0) += 1
  }
}

// Returns whether a gift was found for a row with this amount. `tried` has positions in
// `corrected`.
fn Pairing.account_for(edit self, amount: Amount, edit tried: Set<Int>) -> Bool {
  if edit @spare.get(amount) is some(count) and count > 0 {
    count -= 1
    return true
  }

  // A corrected gift matches two amounts, so its row may be able to make way for this one.
  for at in 0..@corrected.size {
    Corrected { first, now, row } = copy @corrected[at]
    if (amount != first and amount != now) or not tried.add(at) { continue }

    // allow(may-not-terminate): each call has tried one more of that day's corrected gifts.
    if row is some(displaced) and not @account_for(displaced, edit tried) { continue }
    @corrected[at].row = amount
    return true
  }

  false
}

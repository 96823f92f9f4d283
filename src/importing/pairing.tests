import server/scenarios
import ../account { coordinator }
import ../books { small_charity }
import ../donor { Details }
import ../donors { add_donor }
import ../gift_import { import_sheet, Preview }
import ../gifts { give }
import ../history { date, gift }
import ../main { play }
import ../timeline { correct, strike_out }

with scenarios

test "a sheet adds nothing the second time, though a corrected gift matches two of its rows" {
  play(() => {
    (cora, _, ruth) = small_charity()
    give(cora, ruth, "2026-01-01", 1)
    give(cora, ruth, "2026-06-01", 50)
    give(cora, ruth, "2026-06-01", 5)
    correct(cora, ruth, 1, 50, 5)
    text = """
      Donor,Date,Amount
      Ruth,2026-01-01,1
      Ruth,2026-06-01,5
      Ruth,2026-06-01,50
      Ruth,2026-12-01,9
      """
    expect import_sheet(cora, text).total == 9
    expect import_sheet(cora, text).gift_count == 0
  })
}

test "a struck-out gift accounts for a row, and a corrected one for the first row that fits it" {
  play(() => {
    cora = coordinator()
    (tom, sam) = (add_donor(cora, "Tom"), add_donor(cora, "Sam"))
    for _ in 0..2 { give(cora, tom, "2026-06-01", 5) }
    strike_out(cora, tom, 0)
    expect import_sheet(cora, "Donor,Date,Amount\nTom,2026-06-01,5\nTom,2026-06-01,5")
      == Preview { gift_count: 0, total: 0, skipped_count: 2, new_donors: [], filled_count: 0 }

    give(cora, sam, "2026-06-01", 500)
    correct(cora, sam, 0, 500, 50)
    for (first, second) in [(Amount(500), Amount(50)), (50, 500)] {
      text = "Donor,Date,Amount\nSam,2026-06-01,{first}\nSam,2026-06-01,{second}"
      expect cora.send(Server.gift_import.preview(text)) == Preview {
        gift_count: 1,
        total: second,
        skipped_count: 1,
        new_donors: [],
        filled_count: 0,
      }
    }
  })
}

// Returns the amounts that a sheet would add to Ruth's history, when all are for one day.
fn added_amounts(history: List<Entry>, amounts: [Amount]) -> List<Amount> {
  ruth = Frozen.of(Donor { details: Details { name: "Ruth" }, history })
  rows = amounts.map(amount => SheetRow { donor: "Ruth", date: date("2026-06-01"), amount })
  new_gifts([ruth], rows).map(row => row.amount)
}

fn triples<T: Copy + Owned>(choices: [T]) -> List<List<T>> {
  var found = List<List<T>>()
  for first in choices {
    for second in choices {
      for third in choices { found.push([first, second, third]) }
    }
  }

  found
}

test "however three gifts were corrected, a sheet adds neither them nor its own rows again" {
  amounts: List<Amount> = [1, 2, 3]
  entries = amounts.flat_map(first => amounts.map(now => Entry {
    ..gift("2026-06-01", now),
    first_amount: if first == now { none } else { some(first) },
  }))

  for book in triples(entries) {
    for sheet_amounts in [
      book.map(it => it.given()),
      book.map(it => it.first_amount else it.given()),
    ] {
      expect added_amounts(book, sheet_amounts.reversed().filter_map(it => Amount.of(it)))
        .is_empty()
    }

    for rows in triples(amounts) {
      imported = added_amounts(book, rows).map(amount => gift("2026-06-01", amount))
      expect added_amounts(book + imported, rows).is_empty()
    }
  }
}

import server/scenarios { TestClient }
import ./account { coordinator }
import ./donors { add_donor, small_charity, summary_of }
import ./gifts { give }
import ./history { Amount, date, gift }
import ./main { play }
import ./requests { ready_to_ask }
import ./timeline { correct, strike_out }

with scenarios

const sheet = """
  Donor,Date,Amount,Phone
  ruth,2027-01-05,50,
  Sam,2026-04-01,10,555 0101
  SAM,2026-04-01,10,
  Ruth,2026-02-01,0.25,
  """

pub fn import_sheet(cora: TestClient, text: Str) -> Preview {
  shown = cora.send(Server.gift_import.preview(text))
  cora.send(Server.gift_import.save(text, Seen.of(shown)))
  shown
}

test "a sheet adds the gifts and donors that the book lacks, and nothing the second time" {
  play(() => {
    (cora, ann, ruth) = ready_to_ask()
    expect import_sheet(cora, sheet) == Preview {
      gift_count: 3,
      total: 20.25,
      skipped_count: 1,
      new_donors: ["Sam"],
      filled_count: 0,
    }

    expect cora.send(Server.donors.list()).map(it => "{it.name} {it.gifts_recorded} {it.phone}")
      == ["Ruth 2 ", "Sam 2 555 0101"]
    expect summary_of(ann, ruth).step is :thank

    strike_out(cora, ruth, 3)
    correct(cora, ruth, 0, 50, 5)
    expect import_sheet(cora, sheet)
      == Preview { gift_count: 0, total: 0, skipped_count: 4, new_donors: [], filled_count: 0 }
    expect summary_of(ann, ruth).step is :ask
  })
}

test "the ids of a sheet's donors keep its order, but don't count the rows between them" {
  play(() => {
    cora = coordinator()
    names = "Zoe Al Max Bea Yan Cy".words().list()
    _ = import_sheet(cora, "Donor,Date,Amount\n" + names.map(it => "{it},2026-06-01,5\n").join(""))
    added = cora.send(Server.donors.list())
    expect added.map(it => it.name).join(" ") == names.join(" ")

    // The rest of an id is random.
    expect added.all(it => it.id.first_bytes(14) == added[0].id.first_bytes(14))
  })
}

test "a sheet's 1.500 is one and a half, and columns with other headings are ignored" {
  play(() => {
    cora = coordinator()
    headings = "Donor,Date,Amount,Address,City,E-mail\n"
    _ = import_sheet(cora, "{headings}Eva,2027-02-01,1.500,2 Oak Rd,Leeds,eva@example.org")
    eva = cora.send(Server.timeline.profile(cora.send(Server.donors.list())[0].id))
    expect eva.total_given == 1.50 and eva.details == Details { name: "Eva", address: "2 Oak Rd" }

    // A refusal counts the file's lines, and not its rows.
    second = "{headings}Al,2027-02-01,5,\"Flat 2\nElm House\nLeeds\",,\nBo,2027-02-01,x,,,"
    expect import_sheet(cora, second) fails e
      and e.message.starts_with("Check the amount on line 5")
  })
}

test "a sheet is saved whole or not at all, even if the server crashes or its disk fails" {
  play(() => {
    cora = small_charity().0
    saving = Server.gift_import.save(sheet, Seen.of(cora.send(Server.gift_import.preview(sheet))))
    reply = simulate(() => cora.post_call(saving))
    book = cora.send(Server.donors.list()).map(it => "{it.name} {it.gifts_recorded}")
    is_confirmed = reply.end is :status(200)
    expect book == ["Ruth 2", "Sam 2"] or (not is_confirmed and book == ["Ruth 0"])
  })
}

test "an import is refused for a volunteer, or if it would no longer do what was shown" {
  play(() => {
    (cora, ann, ruth) = small_charity()
    saving = Server.gift_import.save(sheet, Seen.of(cora.send(Server.gift_import.preview(sheet))))
    expect ann.send(saving) fails e and e.kind is :forbidden
    give(cora, ruth, "2027-01-05")
    expect cora.send(saving) fails e and e.code == "changed_elsewhere"
  })
}

test "a sheet adds nothing the second time, though a corrected gift matches two of its rows" {
  play(() => {
    (cora, _, ruth) = small_charity()
    give(cora, ruth, "2026-01-01", 1)
    give(cora, ruth, "2026-06-01", 50)
    give(cora, ruth, "2026-06-01", 5)
    correct(cora, ruth, 1, 50, 5)
    text = """
      Donor,Date,Amount
      Ruth,2026-01-01,1
      Ruth,2026-06-01,5
      Ruth,2026-06-01,50
      Ruth,2026-12-01,9
      """
    expect import_sheet(cora, text).total == 9
    expect import_sheet(cora, text).gift_count == 0
  })
}

test "a struck-out gift accounts for a row, and a corrected one for the first row that fits it" {
  play(() => {
    cora = coordinator()
    (tom, sam) = (add_donor(cora, "Tom"), add_donor(cora, "Sam"))
    for _ in 0..2 { give(cora, tom, "2026-06-01", 5) }
    strike_out(cora, tom, 0)
    expect import_sheet(cora, "Donor,Date,Amount\nTom,2026-06-01,5\nTom,2026-06-01,5")
      == Preview { gift_count: 0, total: 0, skipped_count: 2, new_donors: [], filled_count: 0 }

    give(cora, sam, "2026-06-01", 500)
    correct(cora, sam, 0, 500, 50)
    for (first, second) in [(Amount(500), Amount(50)), (50, 500)] {
      text = "Donor,Date,Amount\nSam,2026-06-01,{first}\nSam,2026-06-01,{second}"
      expect cora.send(Server.gift_import.preview(text)) == Preview {
        gift_count: 1,
        total: second,
        skipped_count: 1,
        new_donors: [],
        filled_count: 0,
      }
    }
  })
}

// Returns the amounts that a sheet would add to Ruth's history, when all are for one day.
fn added_amounts(history: List<Entry>, amounts: [Amount]) -> List<Amount> {
  card = Card {
    id: "ruth",
    volunteer_id: nobody,
    donor: Frozen.of(Donor { details: Details { name: "Ruth" }, history }),
  }

  rows = amounts.map(amount => SheetRow { donor: "Ruth", date: date("2026-06-01"), amount })
  new_rows([card], rows).map(row => row.amount)
}

fn triples<T: Copy + Owned>(choices: [T]) -> List<List<T>> {
  var found = List<List<T>>()
  for first in choices {
    for second in choices {
      for third in choices { found.push([first, second, third]) }
    }
  }

  found
}

test "however three gifts were corrected, a sheet adds neither them nor its own rows again" {
  amounts: List<Amount> = [1, 2, 3]
  entries = amounts.flat_map(first => amounts.map(now => Entry {
    ..gift("2026-06-01", now),
    first_amount: if first == now { none } else { some(first) },
  }))

  for book in triples(entries) {
    for sheet_amounts in [
      book.map(it => it.given()),
      book.map(it => it.first_amount else it.given()),
    ] {
      expect added_amounts(book, sheet_amounts.reversed().filter_map(it => Amount.of(it)))
        .is_empty()
    }

    for rows in triples(amounts) {
      imported = added_amounts(book, rows).map(amount => gift("2026-06-01", amount))
      expect added_amounts(book + imported, rows).is_empty()
    }
  }
}

import calls { ExportCall }
import test_tabs { BrowserTab }
import server/scenarios { TestClient }
import ./account { coordinator }
import ./books { ready_to_ask, small_charity }
import ./donors { summary_of }
import ./main { play }
import ./timeline { correct, strike_out }

with scenarios, test_tabs

// Each row is a name and an amount, for a gift on 2026-06-01.
pub fn sheet_of_gifts(rows: [(Text, Int)]) -> Text {
  lines = rows.map(((name, amount)) => "\"{name.replace(`"`, `""`)}\",2026-06-01,{amount}\n")
  "Donor,Date,Amount\n" + lines.join("")
}

pub fn sheet_with_details(lines: [Str]) -> Text {
  "Donor,Date,Amount,Phone,Email,Address\n{lines.join("\n")}"
}

// Returns the sheet's preview, as the page would send it back.
pub fn previewed(cora: TestClient, text: Str) -> Seen<Preview> {
  Seen.of(cora.send(Server.gift_import.preview(text)))
}

// Previews the sheet now, and returns the call that saves it, for a test to send later.
pub fn call_to_save(cora: TestClient, text: Str) -> ExportCall<()> {
  Server.gift_import.save(text, previewed(cora, text))
}

pub fn import_sheet(cora: TestClient, text: Str) -> Preview {
  seen = previewed(cora, text)
  cora.send(Server.gift_import.save(text, seen))
  seen.value
}

// Opens the import's dialog, and chooses this sheet as gifts.csv.
pub fn choose(cora: TestClient, text: Str) -> BrowserTab {
  tab = cora.open_tab("/gifts")
  tab.add_file("gifts.csv", "text/csv", text)
  tab.click("Import")
  tab.type("Choose a file", "gifts.csv")
  tab
}

const sheet = """
  Donor,Date,Amount,Phone
  ruth,2027-01-05,50,
  Sam,2026-04-01,10,555 0101
  SAM,2026-04-01,10,
  Ruth,2026-02-01,0.25,
  """

test "a sheet adds the gifts and donors that the book lacks, and nothing the second time" {
  play(() => {
    (cora, ann, ruth) = ready_to_ask()
    expect import_sheet(cora, sheet) == Preview {
      gift_count: 3,
      total: 20.25,
      skipped_count: 1,
      new_donors: ["Sam"],
      filled_count: 0,
    }

    expect cora.send(Server.donors.list()).map(it => "{it.name} {it.gifts_recorded} {it.phone}")
      == ["Ruth 2 ", "Sam 2 555 0101"]
    expect summary_of(ann, ruth).step is :thank

    strike_out(cora, ruth, 3)
    correct(cora, ruth, 0, 50, 5)
    expect import_sheet(cora, sheet)
      == Preview { gift_count: 0, total: 0, skipped_count: 4, new_donors: [], filled_count: 0 }
    expect summary_of(ann, ruth).step is :ask
  })
}

test "the ids of a sheet's donors keep its order, but don't count the rows between them" {
  play(() => {
    cora = coordinator()
    names = "Zoe Al Max Bea Yan Cy".words().list()
    _ = import_sheet(cora, "Donor,Date,Amount\n" + names.map(it => "{it},2026-06-01,5\n").join(""))
    added = cora.send(Server.donors.list())
    expect added.map(it => it.name).join(" ") == names.join(" ")

    // The rest of an id is random.
    expect added.all(it => it.id.first_bytes(14) == added[0].id.first_bytes(14))
  })
}

test "a sheet is saved whole or not at all, even if the server crashes or its disk fails" {
  play(() => {
    cora = small_charity().0
    saving = call_to_save(cora, sheet)
    reply = simulate(() => cora.post_call(saving))
    book = cora.send(Server.donors.list()).map(it => "{it.name} {it.gifts_recorded}")
    is_confirmed = reply.end is :status(200)
    expect book == ["Ruth 2", "Sam 2"] or (not is_confirmed and book == ["Ruth 0"])
  })
}

test "an import is refused for a volunteer" {
  play(() => {
    (cora, ann, _) = small_charity()
    expect ann.send(call_to_save(cora, sheet)) fails e and e.kind is :forbidden
  })
}

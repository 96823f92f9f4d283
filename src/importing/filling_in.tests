// An import fills in a donor's blank phone, email or address. Today is 2027-03-01.
import calls { Edit }
import tasks
import test_tabs { css }
import server/scenarios { becomes_true }
import ../../share/volunteers { nobody }
import ../account { coordinator }
import ../books { small_charity, typed_book, TypedBook }
import ../donor { Details, Wishes }
import ../donors { contact_lines, details_of, rename, summary_of }
import ../gift_import { call_to_save, choose, import_sheet, Preview, previewed, sheet_with_details }
import ../gifts { give }
import ../giving
import ../mailing_lists
import ../mailings { draft, listed_names, sheet_rows }
import ../main { play }
import ../screens/reading { rows, says }
import ../summary { Summary }
import ../timeline
import ./cells { Cells, spaces }

with scenarios, test_tabs

const ruths_row = "Ruth,2026-11-01,500,555 0101,other@example.org,2 Oak Rd"

const as_typed: List<Text> = ["Ruth||ruth@example.org|", "Sam|||1 Elm St", "Uma|||"]

test "a skipped row fills in what's blank, replaces nothing and makes no entry" {
  play(() => {
    TypedBook { cora, ruth, .. } = typed_book()
    history = copy cora.send(Server.timeline.profile(ruth)).lines
    expect import_sheet(cora, sheet_with_details([ruths_row]))
      == Preview { gift_count: 0, total: 0, skipped_count: 1, new_donors: [], filled_count: 1 }
    expect contact_lines(cora)
      == ["Ruth|555 0101|ruth@example.org|2 Oak Rd", "Sam|||1 Elm St", "Uma|||"]
    expect cora.send(Server.timeline.profile(ruth)).lines == history
    expect import_sheet(cora, sheet_with_details([ruths_row])).filled_count == 0
  })
}

const sam_and_vic: [Str] = [
  "Sam,2027-02-01,10,,,9 New St",
  "sam,2027-02-20,20.50,555 0102,,",
  "SAM,2027-02-28,5,555 0199,sam@example.org,",
  "Vic,2027-02-28,7,,,4 Ash Ln",
]

test "each detail comes from the first row that has one, and a new donor isn't counted" {
  play(() => {
    cora = typed_book().cora
    expect import_sheet(cora, sheet_with_details(sam_and_vic)) == Preview {
      gift_count: 2,
      total: 12,
      skipped_count: 2,
      new_donors: ["Vic"],
      filled_count: 1,
    }

    expect contact_lines(cora) == [
      "Ruth||ruth@example.org|",
      "Sam|555 0102|sam@example.org|1 Elm St",
      "Uma|||",
      "Vic|||4 Ash Ln",
    ]
  })
}

test "a new donor's phone and email each come from the first of their rows that has it" {
  play(() => {
    cora = coordinator()
    sheet = """
      Donor,Date,Amount,Phone,Email
      Sam Lee,2026-03-01,10,,
      Tess,2026-03-01,10,555 0199,
      Sam Lee,2026-04-01,10,555 0101 ext. 12,
      SAM LEE,2026-05-01,10,555 0102,sam@example.org
      Sam Lee,2026-06-01,10,,lee@example.org
      """
    _ = import_sheet(cora, sheet)
    expect cora.send(Server.donors.list()).map(it => "{it.name}|{it.phone}|{it.email}")
      == ["Sam Lee|555 0101 ext. 12|sam@example.org", "Tess|555 0199|"]
  })
}

test "an import gives each donor who has no address the first in their rows" {
  play(() => {
    cora = small_charity().0
    sheet = """
      Donor,Date,Amount,Address
      Ruth,2026-03-01,10,9 Oak St
      Sam,2026-03-01,10,
      Sam,2026-04-01,10,"Flat 2, Elm House
      Leeds"
      Sam,2026-05-01,10,1 Elm St
      """
    _ = import_sheet(cora, sheet)
    expect contact_lines(cora) == ["Ruth|||9 Oak St", "Sam|||Flat 2, Elm House\nLeeds"]
    expect import_sheet(cora, "{sheet}\nTess,2026-05-01,10,{"x".repeat(255)}") fails e
      and e.message.starts_with("Check the address on line 7")
  })
}

test "a row with a former name fills in its donor, and doesn't block a request" {
  play(() => {
    TypedBook { cora, bo, uma, .. } = typed_book()
    rename(cora, uma, "Uma Rao")
    before = summary_of(bo, uma)
    tab = bo.open_tab("/donors/{uma}")
    tab.click("Open a request for Uma Rao")
    _ = import_sheet(cora, sheet_with_details(["Uma,2026-12-01,40,,uma@example.org,"]))
    expect details_of(bo, uma) == Details { name: "Uma Rao", email: "uma@example.org" }
    expect summary_of(bo, uma) == Summary { ..before, email: "uma@example.org" }

    tab.click("Open the request")
    expect says(tab, "The request is open.") and summary_of(bo, uma).step is :await_answer
  })
}

test "a sheet that's refused for a later row fills in nothing" {
  play(() => {
    cora = typed_book().cora
    refused = sheet_with_details([ruths_row, "Sam,2027-03-02,5,,sam@example.org,"])
    why = "Line 3 has the date 2027-03-02. That day hasn't come yet."
    expect import_sheet(cora, refused) fails e and e.message == why

    seen = previewed(cora, sheet_with_details([ruths_row]))
    expect cora.send(Server.gift_import.save(refused, seen)) fails e and e.message == why
    expect contact_lines(cora) == as_typed
  })
}

test "a sheet that adds no gift can be imported, and the page counts whom it fills in" {
  play(() => {
    TypedBook { cora, ann, ruth, .. } = typed_book()
    tab = choose(cora, sheet_with_details([ruths_row]))
    expect tab.texts(css("dialog p:not(.muted)")) == [
      "This adds 0 gifts, worth $0. It fills in a missing phone, email or address for 1 donor who is in the book already.",
      "1 row is in the book already, and will be skipped. A skipped row still fills in what's missing.",
    ]

    tab.click("Fill in these details")
    expect says(tab, "Imported 0 gifts. Filled in missing details for 1 donor.")
    expect ann.open_tab("/donors/{ruth}").texts(css(".facts dd"))
      == ["555 0101", "ruth@example.org", "2 Oak Rd", "Ann", "$500"]
  })
}

test "the page counts gifts, new donors and those who are filled in separately" {
  play(() => {
    tab = choose(typed_book().cora, sheet_with_details(sam_and_vic))
    expect says(tab, "This adds 2 gifts, worth $12.") and says(tab, "2 rows are in the book")
    expect says(tab, "for 1 donor who is in the book") and says(tab, "spelling of 1 new donor")
    tab.click("Import these gifts")
    expect says(tab, "Imported 2 gifts. Filled in missing details for 1 donor.")
  })
}

test "a draft shows an address that's filled in, and its form stops speaking of addresses" {
  play(() => {
    cora = typed_book().cora
    id = draft(cora, :thanks, :letter)
    tab = cora.open_tab("/mailings/{id}")
    tab.click("Log as sent")
    expect tab.texts(css("dialog p"))
      == ["2 donors would get an entry.", "1 of them has no address, but would still get an entry."]

    _ = import_sheet(cora, sheet_with_details([ruths_row]))
    expect becomes_true(15s, () => tab.texts(css("dialog p")) == ["2 donors would get an entry."])
    expect rows(tab)[0] == "Ruth | 2 Oak Rd | 1 | $500 | Nov 1, 2026"
    expect sheet_rows(cora, id)[0] == "Ruth,ruth@example.org,2 Oak Rd,1,500.00,2026-11-01,"
    tab.click("Log the mailing")
    expect says(tab, "Sent on Mar 1, 2027") and says(tab, "2 donors got an entry.")
  })
}

test "a donor whose email is filled in doesn't join the draft that left them off" {
  play(() => {
    cora = typed_book().cora
    id = draft(cora, :thanks, :email)
    expect import_sheet(cora, sheet_with_details([
      "Sam,2027-02-01,10,,sam@example.org,",
    ])).filled_count == 1
    expect listed_names(cora, id) == ["Ruth"]
    expect listed_names(cora, draft(cora, :thanks, :email)) == ["Sam"]
  })
}

test "an Address column gives 5,000 imported donors their addresses, and adds no gift" {
  set_time_limit(3m)
  play(() => {
    cora = coordinator()
    var first = "Donor,Date,Amount\n", again = "Donor,Date,Amount,Address\n"
    for n in 1..=5_000 {
      first.add("Donor {n},2026-06-01,10\n")
      again.add("Donor {n},2026-06-01,10,{n} Elm St\n")
    }

    _ = import_sheet(cora, first)
    tab = choose(cora, again)
    expect says(tab, "This adds 0 gifts") and says(tab, "for 5,000 donors who are in the book")
    tab.click("Fill in these details")
    expect says(tab, "Imported 0 gifts. Filled in missing details for 5,000 donors.")

    // A letter's list has everyone's address in one reply.
    listed = cora.send(Server.mailing_lists.detail(draft(cora, :thanks, :letter))).recipients
    expect listed.map(it => "{it.name}: {it.address}")
      == List.filled_by(5_000, at => "Donor {at + 1}: {at + 1} Elm St")
    expect cora.send(Server.giving.overview(:last_year)).split.total == 50_000
  })
}

test "of two imports and an edit that race for one blank, just one fills it" {
  play(() => {
    TypedBook { cora, bo, uma, .. } = typed_book()
    addresses: List<Text> = ["1 Ash Ln", "2 Oak Rd", "3 Yew Ct"]
    imports = addresses[..2].map(address => {
      call_to_save(cora, sheet_with_details(["Uma,2026-12-01,40,,,{address}"]))
    })

    typed = Edit.of(Details { name: "Uma" }, Details { name: "Uma", address: addresses[2] })
    simulate(only: [], () => {
      replies = tasks.map_index(3, racer => match racer {
        2 => bo.post_call(Server.donors.change(uma, typed))
        else => cora.post_call(imports[racer])
      })

      saved = details_of(bo, uma).address
      expect replies.map(reply => reply.status() < 300) == addresses.map(it => it == saved)
      expect addresses.has(saved)
    })
  })
}

test "a sheet fills in everyone or nobody, even if the server crashes or its disk fails" {
  play(() => {
    cora = typed_book().cora
    sheet = sheet_with_details([ruths_row, "Uma,2026-12-01,40,,uma@example.org,"])
    saving = call_to_save(cora, sheet)
    is_confirmed = simulate(() => cora.post_call(saving)).end is :status(200)
    book = contact_lines(cora)
    expect book
        == ["Ruth|555 0101|ruth@example.org|2 Oak Rd", "Sam|||1 Elm St", "Uma||uma@example.org|"]
      or (not is_confirmed and book == as_typed)
  })
}

// ## Generated books and sheets, against a model

// Ruth and Sam are in the book, with a gift of 10 each, and Vic is new.
type Person = ruth | sam | vic
data Row { person: Person, is_upper: Bool, is_for_ten: Bool, cells: Cells }
type Rows = List<Row> where 2 <= it.size <= 7

test "however details and rows are mixed, just the blanks are filled, each from its first row" (
  ruths: Cells,
  sams: Cells,
  lines: Rows,
) {
  play(() => {
    cora = coordinator()
    (about, wishes) = (Text("Calls on Mondays"), Wishes { never_ask: true })
    var model = Map<Text, List<Text>>()
    for (name, cells) in [("ruth", ruths), ("sam", sams)] {
      [phone, email, address] = cells.texts("typed") else panic("there are three")
      details = Details { name, phone, email, address, about, wishes }
      give(cora, cora.send(Server.donors.add(details, nobody)), "2026-06-01", 10)
      model[name] = cells.texts("typed")
    }

    var sheet = sheet_with_details([]), filled = Set<Person>()
    for at, row in lines {
      offered = row.cells.texts("row {at}")
      is_upper = row.is_upper and row.person is not :vic
      name: Text = if is_upper { row.person.name.upper_ascii() } else { row.person.name }
      sheet.add("{name},2026-06-01,{if row.is_for_ten { 10 } else { 5 }},{offered.join(",")}\n")
      edit known = model.get_or_insert(row.person.name, ["", "", ""])
      for column, cell in [row.cells.phone, row.cells.email, row.cells.address] {
        if cell is :written and ["", spaces].has(known[column]) {
          known[column] = offered[column]
          if row.person is not :vic { _ = filled.add(row.person) }
        }
      }
    }

    expect import_sheet(cora, sheet).filled_count == filled.size
    expect contact_lines(cora) == model.map((name, known) => "{name}|{known.join("|")}")
    for donor in cora.send(Server.donors.list())[..2] {
      kept = details_of(cora, donor.id)
      expect kept.about == about and kept.wishes == wishes
    }

    again = import_sheet(cora, sheet)
    expect again.gift_count == 0 and again.filled_count == 0
  })
}

data NewRow { is_sam: Bool, has_phone: Bool, has_email: Bool }
type NewRows = List<NewRow> where 3 <= it.size <= 8

test "however a sheet's rows are mixed, each new donor gets their first phone and email" (
  lines: NewRows,
) {
  play(() => {
    var sheet = "Donor,Date,Amount,Phone,Email\n", model = Map<Text, (Text, Text)>()
    for at, row in lines {
      name: Text = if row.is_sam { "Sam" } else { "Tess" }
      phone: Text = if row.has_phone { "555 010{at}" } else { "" }
      email: Text = if row.has_email { "{at}@example.org" } else { "" }
      sheet.add("{name},2026-03-01,10,{phone},{email}\n")
      edit known = model.get_or_insert(name, ("", ""))
      if known.0 == "" { known.0 = phone }
      if known.1 == "" { known.1 = email }
    }

    cora = coordinator()
    _ = import_sheet(cora, sheet)
    expect cora.send(Server.donors.list()).map(it => (it.phone, it.email)) == model.values()
  })
}

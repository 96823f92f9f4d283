// An older book may have twins: two donors whose names differ only in their spacing, in invisible
// characters, or in the style of an apostrophe, a quote or a dash.
import test_tabs
import server/http
import server/private_rows { Private }
import server/saved_state
import server/scenarios { TestClient, kill, start }
import ../../share/volunteers { nobody }
import ../access { Card }
import ../account { coordinator }
import ../books { ruth_millers_book }
import ../donor { Details, Donor, SavedDonor }
import ../donors { add_donor, assign_to, names, rename, retype, summary_of }
import ../gift_import { choose, import_sheet, Preview, previewed, sheet_with_details }
import ../gifts { give }
import ../giving
import ../history { date, Entry, gift }
import ../importing/directory { Directory }
import ../importing/gift_sheet { read_sheet }
import ../main { play }
import ../roles { Role }
import ../spellings { pasted }
import ../state { database, store_options }
import ./reading { rows, says }

with scenarios, test_tabs

const twin = "twin"

// No mutation would save her, so this writes to the store while the server is stopped.
fn save_twin(name: Str, given: Entry) {
  details = Details { name }
  with saved_state.Store = database.open(store_options) {
    http.as_staff(Role.coordinator.rank(), staff => {
      database.change(staff, (book, tx) => {
        entry = Entry { ..given, author_id: tx.user_id }
        book.donors.put(twin, Private(nobody, SavedDonor(Donor { details, history: [entry] })))
      })
    })

    database.close()
  }
}

fn add_twin(name: Str, given: Entry) {
  kill()
  scenarios.main_host().run_function(() => save_twin(name, given) catch e { panic("{e}") })
  start([])
}

// This is `ruth_millers_book`, with her twin.
fn book_with_twins(name: Str = "Ruth  Miller") -> (TestClient, TestClient, Text) {
  book = ruth_millers_book()
  add_twin(name, gift("2026-12-20", 50))
  book
}

test "twins keep their histories, and each can be edited" {
  play(() => {
    (cora, ann, ruth) = book_with_twins()
    expect rows(cora.open_tab("/donors")).sorted() == [
      "Ruth Miller | Ready to ask | Now | Jun 1, 2026 | $100 | Ann",
      "Ruth Miller | Say thanks | Mar 15, 2027 at the soonest | Dec 20, 2026 | $50 | Unassigned",
    ]

    for (id, phone) in [(ruth[..], "555 0101"), (twin, "555 0102")] {
      retype(cora, id, "Phone", phone)
      give(cora, id, "2027-01-01")
    }

    assign_to(cora, [twin], summary_of(cora, ruth).volunteer_id)
    expect ann.send(Server.donors.list()).map(it => "{it.name} {it.phone} {it.gifts_recorded}")
      == ["Ruth Miller 555 0101 2", "Ruth  Miller 555 0102 2"]
  })
}

test "a twin's name can be retyped, but not as the other's, and nobody else can take it" {
  play(() => {
    (cora, _, ruth) = book_with_twins()
    rename(cora, ruth, "ruth miller")
    rename(cora, twin, "RUTH   MILLER")
    expect rename(cora, twin, "Ruth Miller") fails e and e.message.contains("in the book already")
    expect add_donor(cora, "Ruth\tMiller") fails e and e.message.contains("in the book already")
    expect names(cora) == ["ruth miller", "RUTH   MILLER"]

    rename(cora, twin, "Ruth Miller (Leeds)")
    expect rename(cora, twin, "Ruth  Miller") fails e and e.message.contains("in the book already")
  })
}

test "a pair whose names differ only by an invisible character are twins" {
  play(() => {
    (cora, _, ruth) = book_with_twins(pasted[0])
    sheet = "Donor,Date,Amount\nRuth Miller,2027-02-01,5"
    expect import_sheet(cora, sheet) fails e
      and e.message.starts_with("Line 2 matches more than one donor")

    retype(cora, twin, "Phone", "555 0102")
    expect cora.send(Server.donors.list()).map(it => "{it.name} {it.phone}")
      == ["Ruth Miller ", "{pasted[0]} 555 0102"]

    // An invisible character isn't spacing, so it doesn't tell them apart.
    expect rename(cora, twin, pasted[1]) fails e and e.message.contains("in the book already")
    rename(cora, ruth, "Ruth  Miller")
    rename(cora, twin, "Ruth Miller (Leeds)")
    expect import_sheet(cora, sheet).gift_count == 1
  })
}

test "a pair who differ only in a mark's style are twins, and the advice counts no gift twice" {
  play(() => {
    cora = coordinator()
    pat = add_donor(cora, "Pat O'Brien")
    give(cora, pat, "2026-06-01", 100)
    add_twin("Pat O’Brien", gift("2026-07-01", 200))
    for (id, phone) in [(pat[..], "555 0101"), (twin, "555 0102")] {
      retype(cora, id, "Phone", phone)
      expect summary_of(cora, id).phone == phone
    }

    twins_row = "Pat O’Brien,2026-07-01,200,,,"
    expect says(
      choose(cora, sheet_with_details(["Pat O'Brien,2026-06-01,100,,,", twins_row])),
      "Line 2 matches more than one donor called Pat O'Brien. Rename one of them, change that donor's rows in the sheet to the new name, and choose the file again.",
    )

    // A mark's style isn't spacing, so it doesn't tell them apart.
    expect rename(cora, twin, "Pat OʼBrien") fails e and e.message.contains("in the book already")

    rename(cora, pat, "Pat O'Brien (Leeds)")
    expect import_sheet(cora, sheet_with_details([
      "Pat O'Brien (Leeds),2026-06-01,100,,,",
      twins_row,
    ])) == Preview { gift_count: 0, total: 0, skipped_count: 2, new_donors: [], filled_count: 0 }
    expect cora.send(Server.giving.overview(:last_year)).split.total == 300
  })
}

test "a sheet can't go by the name that twins had, once both are renamed" {
  play(() => {
    (cora, _, ruth) = book_with_twins()
    rename(cora, ruth, "Ruth Miller (York)")
    rename(cora, twin, "Ruth Miller (Leeds)")
    expect import_sheet(cora, "Donor,Date,Amount\nRuth Miller,2026-06-01,100") fails e
      and e.message.starts_with("Line 2 has the name Ruth Miller, which more than one donor used")
  })
}

// This is what the import does today. NOTES.md asks whether it should.
test "a row with one twin's former name is paired with both twins' gifts, and goes to the later" {
  play(() => {
    cora = coordinator()
    pat = add_donor(cora, "Pat Smith")
    give(cora, pat, "2026-06-01", 100)
    rename(cora, pat, "Pat O'Brien")
    add_twin("Pat O’Brien", gift("2026-07-01", 200))
    sheet = """
      Donor,Date,Amount,Phone
      Pat Smith,2026-06-01,100,555 0101
      Pat Smith,2026-07-01,200,
      Pat Smith,2026-08-01,5,
      """
    expect import_sheet(cora, sheet)
      == Preview { gift_count: 1, total: 5, skipped_count: 2, new_donors: [], filled_count: 1 }
    expect cora.send(Server.donors.list()).map(it => "{it.name}|{it.phone}|{it.gifts_recorded}")
      == ["Pat O'Brien||1", "Pat O’Brien|555 0101|2"]
  })
}

test "a sheet with a row that matches both twins is refused whole, until one is renamed" {
  play(() => {
    (cora, _, _) = book_with_twins()
    only_sam = "Donor,Date,Amount\nSam Lee,2027-02-01,5\n"
    sheet = "{only_sam}Ruth Miller,2027-02-01,5"
    advice = "Line 3 matches more than one donor called Ruth Miller. Rename one of them, change that donor's rows in the sheet to the new name, and choose the file again."
    tab = choose(cora, sheet)
    expect says(tab, advice) and tab.is_disabled("Import these gifts")

    // Saving refuses it too, even if one of the twins has that gift already.
    seen = previewed(cora, only_sam)
    for refused in [sheet, "{only_sam}Ruth Miller,2026-06-01,100"] {
      expect cora.send(Server.gift_import.save(refused, seen)) fails e and e.message == advice
    }

    expect names(cora) == ["Ruth Miller", "Ruth  Miller"]

    rename(cora, twin, "Ruth Miller (Leeds)")
    expect import_sheet(cora, sheet).gift_count == 2
    expect cora.send(Server.donors.list())
        .map(it => "{it.name}, {it.volunteer}, {it.gifts_recorded}")
      == ["Ruth Miller, Ann, 2", "Sam Lee, Unassigned, 1", "Ruth Miller (Leeds), Unassigned, 1"]
  })
}

test "a twin's row is refused with its own line, after blank rows and names that span lines" {
  text = "Donor,Date,Amount\n,,\n\"Sam\nLee\",2026-05-01,5\n\"RUTH\nMILLER\",2026-05-01,5"
  cards = ["Ruth Miller", "Ruth  Miller"].map(name => Card {
    id: name,
    volunteer_id: nobody,
    donor: Frozen.of(Donor { details: Details { name } }),
  })

  expect read_sheet(text, date("2027-03-01"), Directory(cards)) fails e
    and e.message.starts_with("Line 5 matches more than one donor")
}

// An older book may have twins: two donors whose names differ only in their spacing, in invisible
// characters, or in the style of an apostrophe, a quote or a dash.
import test_tabs
import server/http
import server/private_rows { Private }
import server/saved_state
import server/scenarios { TestClient, kill, start }
import ../account { coordinator }
import ../books { ruth_millers_book }
import ../donor { Details, Donor, SavedDonor }
import ../donors { add_donor, assign_to, names, rename, retype, summary_of }
import ../gift_import { choose, import_sheet, Preview, previewed }
import ../gifts { give }
import ../history { Entry, gift }
import ../main { play }
import ../roles { Role }
import ../state { database, nobody, store_options }
import ./reading { rows, says }

with scenarios, test_tabs

const twin = "twin"

// No mutation would save her, so this writes to the store while the server is stopped.
fn save_twin(name: Str, given: Entry) {
  details = Details { name }
  with saved_state.Store = database.open(store_options) {
    http.as_staff(Role.coordinator.rank(), staff => {
      database.change(staff, (book, tx) => {
        entry = Entry { ..given, author_id: tx.user_id }
        book.donors.put(twin, Private(nobody, SavedDonor(Donor { details, history: [entry] })))
      })
    })

    database.close()
  }
}

pub fn add_twin(name: Str, given: Entry) {
  kill()
  scenarios.main_host().run_function(() => save_twin(name, given) catch e { panic("{e}") })
  start([])
}

// This is `ruth_millers_book`, with her twin.
pub fn book_with_twins(name: Str = "Ruth  Miller") -> (TestClient, TestClient, Text) {
  book = ruth_millers_book()
  add_twin(name, gift("2026-12-20", 50))
  book
}

test "twins keep their histories, and each can be edited" {
  play(() => {
    (cora, ann, ruth) = book_with_twins()
    expect rows(cora.open_tab("/donors")).sorted() == [
      "Ruth Miller | Ready to ask | Now | Jun 1, 2026 | $100 | Ann",
      "Ruth Miller | Say thanks | Mar 15, 2027 at the soonest | Dec 20, 2026 | $50 | Unassigned",
    ]

    for (id, phone) in [(ruth[..], "555 0101"), (twin, "555 0102")] {
      retype(cora, id, "Phone", phone)
      give(cora, id, "2027-01-01")
    }

    assign_to(cora, [twin], summary_of(cora, ruth).volunteer_id)
    expect ann.send(Server.donors.list()).map(it => "{it.name} {it.phone} {it.gifts_recorded}")
      == ["Ruth Miller 555 0101 2", "Ruth  Miller 555 0102 2"]
  })
}

test "a twin's name can be retyped, but not as the other's, and nobody else can take it" {
  play(() => {
    (cora, _, ruth) = book_with_twins()
    rename(cora, ruth, "ruth miller")
    rename(cora, twin, "RUTH   MILLER")
    expect rename(cora, twin, "Ruth Miller") fails e and e.message.contains("in the book already")
    expect add_donor(cora, "Ruth\tMiller") fails e and e.message.contains("in the book already")
    expect names(cora) == ["ruth miller", "RUTH   MILLER"]

    rename(cora, twin, "Ruth Miller (Leeds)")
    expect rename(cora, twin, "Ruth  Miller") fails e and e.message.contains("in the book already")
  })
}

test "a sheet can't go by the name that twins had, once both are renamed" {
  play(() => {
    (cora, _, ruth) = book_with_twins()
    rename(cora, ruth, "Ruth Miller (York)")
    rename(cora, twin, "Ruth Miller (Leeds)")
    expect import_sheet(cora, "Donor,Date,Amount\nRuth Miller,2026-06-01,100") fails e
      and e.message.starts_with("Line 2 has the name Ruth Miller, which more than one donor used")
  })
}

// This is what the import does today. NOTES.md asks whether it should.
test "a row with one twin's former name is paired with both twins' gifts, and goes to the later" {
  play(() => {
    cora = coordinator()
    pat = add_donor(cora, "Pat Smith")
    give(cora, pat, "2026-06-01", 100)
    rename(cora, pat, "Pat O'Brien")
    add_twin("Pat O’Brien", gift("2026-07-01", 200))
    sheet = """
      Donor,Date,Amount,Phone
      Pat Smith,2026-06-01,100,555 0101
      Pat Smith,2026-07-01,200,
      Pat Smith,2026-08-01,5,
      """
    expect import_sheet(cora, sheet)
      == Preview { gift_count: 1, total: 5, skipped_count: 2, new_donors: [], filled_count: 1 }
    expect cora.send(Server.donors.list()).map(it => "{it.name}|{it.phone}|{it.gifts_recorded}")
      == ["Pat O'Brien||1", "Pat O’Brien|555 0101|2"]
  })
}

test "a sheet with a row that matches both twins is refused whole, until one is renamed" {
  play(() => {
    (cora, _, _) = book_with_twins()
    only_sam = "Donor,Date,Amount\nSam Lee,2027-02-01,5\n"
    sheet = "{only_sam}Ruth Miller,2027-02-01,5"
    advice = "Line 3 matches more than one donor called Ruth Miller. Rename one of them, change that donor's rows in the sheet to the new name, and choose the file again."
    tab = choose(cora, sheet)
    expect says(tab, advice) and tab.is_disabled("Import these gifts")

    // Saving refuses it too, even if one of the twins has that gift already.
    seen = previewed(cora, only_sam)
    for refused in [sheet, "{only_sam}Ruth Miller,2026-06-01,100"] {
      expect cora.send(Server.gift_import.save(refused, seen)) fails e and e.message == advice
    }

    expect names(cora) == ["Ruth Miller", "Ruth  Miller"]

    rename(cora, twin, "Ruth Miller (Leeds)")
    expect import_sheet(cora, sheet).gift_count == 2
    expect cora.send(Server.donors.list())
        .map(it => "{it.name}, {it.volunteer}, {it.gifts_recorded}")
      == ["Ruth Miller, Ann, 2", "Sam Lee, Unassigned, 1", "Ruth Miller (Leeds), Unassigned, 1"]
  })
}

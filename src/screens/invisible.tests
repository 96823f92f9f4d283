// A character that can't be seen doesn't make a second donor.
import test_tabs { css }
import server/scenarios
import ../books { ruth_millers_book }
import ../donors { add_donor, names, rename, retype }
import ../gift_import { import_sheet, Preview }
import ../gifts { give }
import ../main { play }
import ./twins { book_with_twins }

with scenarios, test_tabs

// These have a zero-width space, a soft hyphen and a direction mark.
const pasted: List<Text> = ["Ruth\u{200b} Miller", "Ruth Mil\u{ad}ler", "\u{200e}Ruth Miller"]

test "a name with an invisible character is taken, and its row goes to the donor who has it" {
  play(() => {
    cora = ruth_millers_book().0
    for at, name in pasted {
      expect add_donor(cora, name) fails e and e.message.contains("in the book already")
      sheet = "Donor,Date,Amount\n{name},2026-06-01,100\n{name},2026-07-0{at + 1},5"
      expect import_sheet(cora, sheet)
        == Preview { gift_count: 1, total: 5, skipped_count: 1, new_donors: [], filled_count: 0 }
    }

    _ = add_donor(cora, "Ruth\u{200b}Miller")
    expect names(cora) == ["Ruth Miller", "Ruth\u{200b}Miller"]
  })
}

test "such a pair in an older book are twins" {
  play(() => {
    (cora, _, ruth) = book_with_twins(pasted[0])
    sheet = "Donor,Date,Amount\nRuth Miller,2027-02-01,5"
    expect import_sheet(cora, sheet) fails e
      and e.message.starts_with("Line 2 matches more than one donor")

    retype(cora, "twin", "Phone", "555 0102")
    expect cora.send(Server.donors.list()).map(it => "{it.name} {it.phone}")
      == ["Ruth Miller ", "{pasted[0]} 555 0102"]

    // An invisible character isn't spacing, so it doesn't tell them apart.
    expect rename(cora, "twin", pasted[1]) fails e and e.message.contains("in the book already")
    rename(cora, ruth, "Ruth  Miller")
    rename(cora, "twin", "Ruth Miller (Leeds)")
    expect import_sheet(cora, sheet).gift_count == 1
  })
}

test "each search ignores an invisible character, in the name or in what's typed" {
  play(() => {
    (cora, _, ruth) = ruth_millers_book()
    _ = import_sheet(cora, "Donor,Date,Amount\nSam Lee,2026-06-01,5")
    (saved, typed) =
      each(("Ruth Mil\u{200b}ler", "ruth miller"), ("Ruth Miller", "ruth\u{200b} mil"))
    rename(cora, ruth, saved)
    tab = cora.open_tab("/")
    for path in ["/donors", "/gifts?year=2026"] {
      tab.visit(path)
      tab.type(css("input[type=search]"), typed)
      expect tab.texts(css(".row-link")) == [saved]
    }

    tab.click("Record a gift")
    tab.type("From", typed)
    expect tab.texts(css("[role=option]")) == [saved]
  })
}

test "a gift is still found by a purpose that has one" {
  play(() => {
    (cora, _, ruth) = ruth_millers_book()
    give(cora, ruth, "2027-01-01", 5, "Winter\u{200c}coats")
    give(cora, ruth, "2027-01-02", 7, "Roof")
    tab = cora.open_tab("/gifts")
    tab.type(css("input[type=search]"), "Winter\u{200c}coats")
    expect tab.count(css(".row-link")) == 1
  })
}

// A character that can't be seen doesn't make a second donor.
import test_tabs
import server/scenarios
import ../books { ruth_millers_book }
import ../donors { add_donor, names, rename, retype }
import ../gift_import { import_sheet, Preview }
import ../main { play }
import ./twins { book_with_twins }

with scenarios, test_tabs

// These have a zero-width space, a soft hyphen and a direction mark.
const pasted: List<Text> = ["Ruth\u{200b} Miller", "Ruth Mil\u{ad}ler", "\u{200e}Ruth Miller"]

test "a name with an invisible character is taken, and its row goes to the donor who has it" {
  play(() => {
    cora = ruth_millers_book().0
    for at, name in pasted {
      expect add_donor(cora, name) fails e and e.message.contains("in the book already")
      sheet = "Donor,Date,Amount\n{name},2026-06-01,100\n{name},2026-07-0{at + 1},5"
      expect import_sheet(cora, sheet)
        == Preview { gift_count: 1, total: 5, skipped_count: 1, new_donors: [], filled_count: 0 }
    }

    _ = add_donor(cora, "Ruth\u{200b}Miller")
    expect names(cora) == ["Ruth Miller", "Ruth\u{200b}Miller"]
  })
}

test "such a pair in an older book are twins" {
  play(() => {
    (cora, _, ruth) = book_with_twins(pasted[0])
    sheet = "Donor,Date,Amount\nRuth Miller,2027-02-01,5"
    expect import_sheet(cora, sheet) fails e
      and e.message.starts_with("Line 2 matches more than one donor")

    retype(cora, "twin", "Phone", "555 0102")
    expect cora.send(Server.donors.list()).map(it => "{it.name} {it.phone}")
      == ["Ruth Miller ", "{pasted[0]} 555 0102"]

    // An invisible character isn't spacing, so it doesn't tell them apart.
    expect rename(cora, "twin", pasted[1]) fails e and e.message.contains("in the book already")
    rename(cora, ruth, "Ruth  Miller")
    rename(cora, "twin", "Ruth Miller (Leeds)")
    expect import_sheet(cora, sheet).gift_count == 1
  })
}

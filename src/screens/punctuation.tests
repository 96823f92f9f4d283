// The style of an apostrophe, a quote or a dash doesn't make a second donor. Today is 2027-03-01.
import test_tabs
import server/scenarios
import ../account { coordinator }
import ../books { small_charity }
import ../contacts { tell, thank }
import ../donors { add_donor, names, rename, retype, summary_of }
import ../gift_import { choose, import_sheet, Preview, sheet_with_details }
import ../gifts { give }
import ../giving
import ../history { gift }
import ../main { play }
import ../requests { ask }
import ./reading { says }
import ./twins { add_twin }

with scenarios, test_tabs

test "a gift that's imported with a curly apostrophe goes to its donor, and blocks a request" {
  play(() => {
    (cora, ann, pat) = small_charity()
    rename(cora, pat, "Pat O'Brien")
    give(cora, pat, "2026-11-01", 20)
    thank(ann, pat, "2026-11-05")
    tell(ann, pat, "2026-12-01")
    expect summary_of(ann, pat).step is :ask

    sheet = sheet_with_details(["Pat O’Brien,2026-11-01,20,,,", "PAT OʼBRIEN,2027-02-28,75,,,"])
    expect import_sheet(cora, sheet)
      == Preview { gift_count: 1, total: 75, skipped_count: 1, new_donors: [], filled_count: 0 }
    expect summary_of(ann, pat).step is :thank
    expect ask(ann, pat) fails e and e.message.starts_with("Pat O'Brien hasn't been thanked")

    expect add_donor(cora, "Pat O‘Brien") fails e and e.message.contains("in the book already")
    _ = add_donor(cora, "Pat OBrien")
    expect names(cora) == ["Pat O'Brien", "Pat OBrien"]
  })
}

test "a former name is found with another dash, and a name with other quotes is taken" {
  play(() => {
    cora = coordinator()
    jo = add_donor(cora, "Jo Smith-Lee")
    give(cora, jo, "2026-06-01", 10)
    rename(cora, jo, "Jo Lee")
    expect import_sheet(cora, sheet_with_details(["Jo Smith–Lee,2026-06-01,10,,,"]))
      == Preview { gift_count: 0, total: 0, skipped_count: 1, new_donors: [], filled_count: 0 }

    al = add_donor(cora, `Al "Bud" Ray`)
    expect rename(cora, jo, "Al “Bud” Ray") fails e and e.message.contains("in the book already")
    rename(cora, al, "Al “Bud” Ray")
    expect names(cora) == ["Jo Lee", "Al “Bud” Ray"]
  })
}

test "such a pair in an older book are twins, and the advice about them counts no gift twice" {
  play(() => {
    cora = coordinator()
    pat = add_donor(cora, "Pat O'Brien")
    give(cora, pat, "2026-06-01", 100)
    add_twin("Pat O’Brien", gift("2026-07-01", 200))
    for (id, phone) in [(pat[..], "555 0101"), ("twin", "555 0102")] {
      retype(cora, id, "Phone", phone)
      expect summary_of(cora, id).phone == phone
    }

    twins_row = "Pat O’Brien,2026-07-01,200,,,"
    expect says(
      choose(cora, sheet_with_details(["Pat O'Brien,2026-06-01,100,,,", twins_row])),
      "Line 2 matches more than one donor called Pat O'Brien. Rename one of them, change that donor's rows in the sheet to the new name, and choose the file again.",
    )

    // A mark's style isn't spacing, so it doesn't tell them apart.
    expect rename(cora, "twin", "Pat OʼBrien") fails e and e.message.contains("in the book already")

    rename(cora, pat, "Pat O'Brien (Leeds)")
    expect import_sheet(cora, sheet_with_details([
      "Pat O'Brien (Leeds),2026-06-01,100,,,",
      twins_row,
    ])) == Preview { gift_count: 0, total: 0, skipped_count: 2, new_donors: [], filled_count: 0 }
    expect cora.send(Server.giving.overview(:last_year)).split.total == 300
  })
}

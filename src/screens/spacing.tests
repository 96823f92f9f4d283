// A donor is one person, however their name is spaced.
import test_tabs { css }
import server/scenarios
import ../books { ruth_millers_book }
import ../donors { add_donor, names, rename, summary_of }
import ../gift_import { choose, import_sheet, Preview }
import ../main { play }
import ./reading { rows, says }

with scenarios, test_tabs

test "a gift that's imported with an extra space in the name blocks its donor's request" {
  play(() => {
    (cora, ann, ruth) = ruth_millers_book()
    home = ann.open_tab("/donors/{ruth}")
    home.click("Open a request for Ruth Miller")

    sheet = "Donor,Date,Amount\nRuth  Miller,2026-06-01,100\nRuth  Miller,2026-12-20,50"
    office = choose(cora, sheet)
    expect says(office, "This adds 1 gift, worth $50.")
    expect says(office, "1 row is in the book already") and not says(office, "new donor")
    office.click("Import these gifts")
    office.visit("/overview")
    expect names(cora) == ["Ruth Miller"]
    expect rows(office, "#owed") == ["Ruth Miller | Say thanks | Ann | $150"]
    expect office.texts(css(".legend dd")) == ["$150 100%", "$0 0%", "$0 0%"]

    home.click("Open the request")
    expect says(home, "so the request wasn't opened") and summary_of(ann, ruth).asked is none
  })
}

test "a name that's spaced differently is taken, except for its own donor" {
  play(() => {
    (cora, _, ruth) = ruth_millers_book()
    sam = add_donor(cora, "Sam Lee")
    for name in ["ruth   miller", "Ruth\u{a0}Miller", "Ruth\tMiller", "Ruth  Miller"] {
      expect add_donor(cora, name) fails e and e.message.contains("in the book already")
      expect rename(cora, sam, name) fails e and e.message.contains("in the book already")
    }

    rename(cora, ruth, "RUTH  MILLER")
    expect names(cora) == ["RUTH  MILLER", "Sam Lee"]
  })
}

test "a sheet's own rows are matched with each other, but a missing space makes another donor" {
  play(() => {
    cora = ruth_millers_book().0
    sheet = """
      Donor,Date,Amount
      Jo Ann Lee,2026-03-01,10
      JO  ANN LEE,2026-04-01,20
      Joann Lee,2026-05-01,40
      """
    expect import_sheet(cora, sheet) == Preview {
      gift_count: 3,
      total: 70,
      skipped_count: 0,
      new_donors: ["Jo Ann Lee", "Joann Lee"],
      filled_count: 0,
    }

    expect import_sheet(cora, sheet.replace(" ", "\u{a0}"))
      == Preview { gift_count: 0, total: 0, skipped_count: 3, new_donors: [], filled_count: 0 }
    expect rows(cora.open_tab("/overview"), "#owed")
      == ["Joann Lee | Say thanks | Unassigned | $40", "Jo Ann Lee | Say thanks | Unassigned | $30"]
  })
}

// An import's refusal goes when a file is chosen. Today is 2027-03-01.
import test_tabs { BrowserTab }
import server/scenarios
import ../donors { small_charity }
import ../gifts { give }
import ../main { play }
import ./filling_in { choose, sheet_of, type_address }
import ./reading { rows, says }

with scenarios, test_tabs

const refusal = "The book has changed since this file was checked. Choose it again."

// Returns a tab whose preview is out of date.
fn old_preview() -> BrowserTab {
  (cora, ann, ruth) = small_charity()
  give(cora, ruth, "2026-11-01", 500)
  tab = choose(cora, sheet_of(["Ruth,2026-11-01,500,,,2 Oak Rd"]))
  tab.add_file("next.csv", "text/csv", sheet_of(["Ruth,2027-02-01,5,,,"]))
  type_address(ann, ruth, "3 Yew Ct")
  tab
}

test "a refusal goes when the same file is chosen again, and another then imports" {
  play(() => {
    tab = old_preview()
    tab.click("Fill in these details")
    expect says(tab, refusal)

    tab.type("Choose a file", "gifts.csv")
    expect says(tab, "for 0 donors who are in the book") and not says(tab, refusal)
    tab.type("Choose a file", "next.csv")
    expect says(tab, "This adds 1 gift, worth $5.") and not says(tab, refusal)
    tab.click("Import these gifts")
    expect rows(tab) == ["Ruth | Feb 1, 2027 | $5"]
  })
}

// An import's refusal goes when a file is chosen. Today is 2027-03-01.
import test_tabs { BrowserTab, css }
import server/scenarios { wait }
import ../books { small_charity }
import ../donors { set_address }
import ../gift_import { choose, sheet_with_details }
import ../gifts { give }
import ../main { play }
import ./reading { rows, says }

with scenarios, test_tabs

const refusal = "The book has changed since this file was checked. Choose it again."

// Returns a tab whose preview is out of date.
fn old_preview() -> BrowserTab {
  (cora, ann, ruth) = small_charity()
  give(cora, ruth, "2026-11-01", 500)
  tab = choose(cora, sheet_with_details(["Ruth,2026-11-01,500,,,2 Oak Rd"]))
  tab.add_file("next.csv", "text/csv", sheet_with_details(["Ruth,2027-02-01,5,,,"]))
  set_address(ann, ruth, "3 Yew Ct")
  tab
}

test "a refusal goes when the same file is chosen again, and another then imports" {
  play(() => {
    tab = old_preview()
    tab.click("Fill in these details")
    expect says(tab, refusal)

    tab.type("Choose a file", "gifts.csv")
    expect says(tab, "for 0 donors who are in the book") and not says(tab, refusal)
    tab.type("Choose a file", "next.csv")
    expect says(tab, "This adds 1 gift, worth $5.") and not says(tab, refusal)
    tab.click("Import these gifts")
    expect rows(tab) == ["Ruth | Feb 1, 2027 | $5"]
  })
}

// Returns all that the dialog says.
fn dialog_text(tab: BrowserTab) -> List<Text> { tab.texts(css("dialog")) }

test "whatever went wrong, choosing a file shows just what it would in a new dialog" {
  set_time_limit(3m)
  play(() => {
    tab = old_preview()
    tab.add_file("future.csv", "text/csv", sheet_with_details(["Ruth,2072-02-01,5,,,"]))
    match each("refused", "refused late", "not sent", "bad sheet") {
      "refused" => tab.click("Fill in these details")
      "refused late" => {
        tab.set_network(:late_reply(2s))
        tab.click("Fill in these details")
      }
      "not sent" => {
        tab.set_network(:offline)
        tab.click("Fill in these details")
        wait(1m)
        tab.set_network(:ok)
      }
      else => tab.type("Choose a file", "future.csv")
    }

    file = each("gifts.csv", "next.csv", "future.csv")
    tab.type("Choose a file", file)
    wait(1m)
    shown = dialog_text(tab)

    tab.click("Cancel")
    tab.click("Import")
    tab.type("Choose a file", file)
    expect shown == dialog_text(tab)
  })
}

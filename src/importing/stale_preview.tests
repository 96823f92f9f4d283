// What happens when the book changes between an import's preview and its saving. Today is
// 2027-03-01.
import test_tabs { BrowserTab, css }
import server/scenarios { wait }
import ../../share/volunteers { nobody }
import ../account { coordinator }
import ../books { small_charity, typed_book, TypedBook }
import ../donor { Details }
import ../donors { contact_lines, details_of, set_address }
import ../gift_import { call_to_save, choose, sheet_with_details }
import ../gifts { give }
import ../main { play }
import ../screens/reading { rows, says }

with scenarios, test_tabs

const refusal = "The book has changed since this file was checked. Choose it again."

test "an import is refused if one of its gifts has been recorded since the preview" {
  play(() => {
    (cora, _, ruth) = small_charity()
    sheet = """
      Donor,Date,Amount,Phone
      ruth,2027-01-05,50,
      Sam,2026-04-01,10,555 0101
      SAM,2026-04-01,10,
      Ruth,2026-02-01,0.25,
      """
    saving = call_to_save(cora, sheet)
    give(cora, ruth, "2027-01-05")
    expect cora.send(saving) fails e and e.code == "changed_elsewhere"
  })
}

test "what's typed after the preview is kept, and the import is refused if its count has changed" {
  play(() => {
    TypedBook { cora, ann, bo, ruth, uma, .. } = typed_book()
    sheet = sheet_with_details([
      "Ruth,2026-11-01,500,555 0101,other@example.org,2 Oak Rd",
      "Uma,2026-12-01,40,,,9 New St",
    ])
    saving = call_to_save(cora, sheet)
    set_address(bo, uma, "4 Ash Ln")
    expect cora.send(saving) fails e and e.code == "changed_elsewhere"
    expect contact_lines(cora) == ["Ruth||ruth@example.org|", "Sam|||1 Elm St", "Uma|||4 Ash Ln"]

    // Ruth still lacks a phone, so there's still one donor to fill in.
    again = call_to_save(cora, sheet)
    set_address(ann, ruth, "3 Yew Ct")
    cora.send(again)
    expect contact_lines(cora)
      == ["Ruth|555 0101|ruth@example.org|3 Yew Ct", "Sam|||1 Elm St", "Uma|||4 Ash Ln"]
  })
}

test "a detail that's typed and cleared after the preview isn't filled in" {
  play(() => {
    cora = coordinator()
    sam = cora.send(Server.donors.add(Details { name: "Sam" }, nobody))
    sheet = sheet_with_details(["Sam,2027-02-01,10,555 0102,,9 New St"])
    saving = call_to_save(cora, sheet)
    for address in ["9 New St", ""] { set_address(cora, sam, address) }
    cora.send(saving)
    expect contact_lines(cora) == ["Sam|555 0102||"]
  })
}

test "once the address has been typed, the sheet is refused, and then has nothing to import" {
  play(() => {
    TypedBook { cora, ann, ruth, .. } = typed_book()
    tab = choose(cora, sheet_with_details(["Ruth,2026-11-01,500,,,2 Oak Rd"]))
    set_address(ann, ruth, "3 Yew Ct")
    tab.click("Fill in these details")
    expect says(tab, refusal)

    tab.type("Choose a file", "gifts.csv")
    expect says(tab, "This adds 0 gifts") and says(tab, "for 0 donors who are in the book")
    expect tab.is_disabled("Import these gifts")
    expect details_of(ann, ruth).address == "3 Yew Ct"
  })
}

// ## A refusal goes when a file is chosen

// Returns a tab whose preview is out of date.
fn old_preview() -> BrowserTab {
  (cora, ann, ruth) = small_charity()
  give(cora, ruth, "2026-11-01", 500)
  tab = choose(cora, sheet_with_details(["Ruth,2026-11-01,500,,,2 Oak Rd"]))
  tab.add_file("next.csv", "text/csv", sheet_with_details(["Ruth,2027-02-01,5,,,"]))
  set_address(ann, ruth, "3 Yew Ct")
  tab
}

test "a refusal goes when the same file is chosen again, and another then imports" {
  play(() => {
    tab = old_preview()
    tab.click("Fill in these details")
    expect says(tab, refusal)

    tab.type("Choose a file", "gifts.csv")
    expect says(tab, "for 0 donors who are in the book") and not says(tab, refusal)
    tab.type("Choose a file", "next.csv")
    expect says(tab, "This adds 1 gift, worth $5.") and not says(tab, refusal)
    tab.click("Import these gifts")
    expect rows(tab) == ["Ruth | Feb 1, 2027 | $5"]
  })
}

// Returns all that the dialog says.
fn dialog_text(tab: BrowserTab) -> List<Text> { tab.texts(css("dialog")) }

test "whatever went wrong, choosing a file shows just what it would in a new dialog" {
  set_time_limit(3m)
  play(() => {
    tab = old_preview()
    tab.add_file("future.csv", "text/csv", sheet_with_details(["Ruth,2072-02-01,5,,,"]))
    match each("refused", "refused late", "not sent", "bad sheet") {
      "refused" => tab.click("Fill in these details")
      "refused late" => {
        tab.set_network(:late_reply(2s))
        tab.click("Fill in these details")
      }
      "not sent" => {
        tab.set_network(:offline)
        tab.click("Fill in these details")
        wait(1m)
        tab.set_network(:ok)
      }
      else => tab.type("Choose a file", "future.csv")
    }

    file = each("gifts.csv", "next.csv", "future.csv")
    tab.type("Choose a file", file)
    wait(1m)
    shown = dialog_text(tab)

    tab.click("Cancel")
    tab.click("Import")
    tab.type("Choose a file", file)
    expect shown == dialog_text(tab)
  })
}

import test_tabs { css, role }
import server/scenarios { wait }
import ../books { busy_book, ready_to_ask, small_charity }
import ../gift_import { choose }
import ../main { play }
import ./reading { rows, says }

with scenarios, test_tabs

test "the ledger has a year's gifts, newest first, without those that are struck out" {
  play(() => {
    (cora, ann, _) = busy_book()
    tab = cora.open_tab("/gifts")
    expect rows(tab) == ["Xena | Feb 28, 2027 | $9", "Sam | Jan 1, 2027 | $7"]
    tab.type("Year", "2026")
    expect says(tab, "$7,550.50 from 7 gifts")
    expect rows(tab)[0] == "Ruth | Dec 31, 2026 | Winter coats | $20.50"
    expect rows(tab)[6] == "Ruth | Jan 1, 2026 | $100"
    expect says(ann.open_tab("/gifts"), "You don't have permission to do that.")
  })
}

test "a gift is recorded once, after a slip and a lost reply" {
  play(() => {
    tab = small_charity().0.open_tab("/gifts")
    tab.click("Record a gift")
    tab.type("From", "ru")
    tab.click(role(:option, "Ruth"))
    tab.type("Amount in USD", "0")
    tab.click("Record the gift")
    expect says(tab, "Enter an amount above zero")

    tab.type("Amount in USD", "12.5")
    tab.set_network(:lost_reply(1))
    tab.click("Record the gift")
    wait(45s)
    expect rows(tab) == ["Ruth | Mar 1, 2027 | $12.50"]
  })
}

test "on a donor's screen, a gift is recorded, corrected and struck out" {
  play(() => {
    (cora, ann, ruth) = ready_to_ask()
    tab = cora.open_tab("/donors/{ruth}")
    tab.click("Record a gift")
    tab.type("Amount in USD", "300")
    tab.click("Record the gift")
    tab.click("Change: Gave $300, Mar 1, 2027")
    tab.click("Correct")
    tab.type("Amount in USD", "30")
    tab.click("Save")
    expect tab.texts(css(".next-step h2, .facts dd")) == ["Say thanks", "Ann", "$80"]
    expect says(tab, "first recorded as $300")
    expect not ann.open_tab("/donors/{ruth}").is_visible("Change: Gave $30, Mar 1, 2027")

    tab.click("Change: Gave $30, Mar 1, 2027")
    tab.click("Strike out")
    tab.click("Strike it out")
    expect tab.texts(css(".next-step h2, .facts dd")) == ["Ready to ask", "Ann", "$50"]
    expect says(tab, "struck out by Cora")
  })
}

test "a sheet is refused, mended, checked, imported and downloaded again" {
  play(() => {
    start = "Donor,Date,Amount\nRuth,2027-01-05,50\n"
    tab = choose(ready_to_ask().0, "{start}Sam,2072-01-02,7.5")
    expect says(tab, "Line 3 has the date 2072-01-02.") and tab.is_disabled("Import these gifts")

    tab.add_file("right.csv", "text/csv", "{start}=Sam,2027-01-02,7.5")
    tab.type("Choose a file", "right.csv")
    expect says(tab, "This adds 1 gift, worth $7.50.") and says(tab, "1 row is in the book already")
    expect says(tab, "Check the spelling of 1 new donor")
    tab.click("Import these gifts")
    expect rows(tab) == ["Ruth | Jan 5, 2027 | $50", "=Sam | Jan 2, 2027 | $7.50"]

    // The apostrophe keeps a spreadsheet from running that name as a formula.
    tab.click("Download")
    expect tab.downloads()[0].text()
      == [
        "\u{feff}Donor,Date,Amount,Purpose",
        `"'=Sam","2027-01-02","7.50",""`,
        "Ruth,2027-01-05,50.00,",
        "",
      ].join("\r\n")
  })
}

import test_tabs { BrowserTab, css }
import server/scenarios { becomes_true, wait }
import ../account { coordinator }
import ../books { winter_book, WinterBook }
import ../donors { set_address }
import ../gift_import { import_sheet, sheet_of_gifts }
import ../gifts { give }
import ../giving
import ../history { date }
import ../mailing_entries { post }
import ../mailings { draft, sheet_rows }
import ../main { play }
import ../spellings { assorted_names }
import ./reading { rows, says }

with scenarios, test_tabs

fn draw_up(tab: BrowserTab, title: Str, what: Str, how: Str) {
  tab.visit("/mailings")
  tab.click("Draw up a mailing")
  tab.type("Title", title)
  tab.type("What", what)
  tab.type("How", how)
  tab.click("Draw up the list")
}

test "a coordinator draws up two drafts and downloads one, and a third is refused as empty" {
  play(() => {
    tab = winter_book().cora.open_tab("/")
    tab.click("Mailings")
    expect says(tab, "There are no mailings yet.")

    draw_up(tab, "Winter thanks", "A thank-you", "By email")
    expect says(tab, "This lists 2 donors. It left off 1 donor for")
    expect rows(tab) == [
      "Ruth | ruth@example.org | 1 | $500 | Nov 1, 2026 | Roof",
      "Tess | tess@example.org | 1 | $100 | Jun 1, 2026",
    ]

    // As in the gifts' download, a row is quoted if it has a sign that could start a formula.
    tab.click("Download")
    expect tab.downloads()[0].text()
      == [
        "\u{feff}Donor,Email,Address,Gifts,Total,Latest,Purpose",
        `"Ruth","ruth@example.org","","1","500.00","2026-11-01","Roof"`,
        `"Tess","tess@example.org","","1","100.00","2026-06-01",""`,
        "",
      ].join("\r\n")

    draw_up(tab, "Winter letter", "A thank-you", "By letter")
    expect says(tab, "This lists 1 donor. It left off 2 donors for being on another draft.")
    expect rows(tab) == ["Sam | 1 Elm St | 2 | $30.50 | Feb 20, 2027 | Meals"]

    draw_up(tab, "One more", "A thank-you", "By letter")
    expect says(tab, "The list would be empty.")
    tab.click("Cancel")
    expect rows(tab) == [
      "Winter letter | Draft | Thank-you by letter | Drawn up Mar 1, 2027 | 1",
      "Winter thanks | Draft | Thank-you by email | Drawn up Mar 1, 2027 | 2",
    ]
  })
}

test "a coordinator takes donors off a draft, and then discards it" {
  play(() => {
    cora = winter_book().cora
    tab = cora.open_tab("/mailings/{draft(cora, :thanks, :letter)}")
    tab.click("Select Sam")
    tab.click("Select Tess")
    tab.click("Take off 2 donors")
    tab.click("Take them off")
    expect rows(tab) == ["Ruth | No address | 1 | $500 | Nov 1, 2026 | Roof"]
    expect says(tab, "This lists 1 donor. It left nobody off.") and not says(tab, "Take off")

    tab.click("Discard")
    tab.click("Discard it")
    expect says(tab, "There are no mailings yet.")
  })
}

test "a volunteer has no Mailings screen" {
  play(() => {
    book = winter_book()
    id = draft(book.cora, :thanks, :letter)
    expect not book.ann.open_tab("/").is_visible("Mailings")
    tab = book.ann.open_tab(each("/mailings", "/mailings/{id}"))
    expect says(tab, "You don't have permission to do that.")
  })
}

test "the download is in the donor table's order" {
  play(() => {
    cora = coordinator()
    _ = import_sheet(cora, sheet_of_gifts(assorted_names().map(name => (name, 10))))
    id = draft(cora, :thanks, :letter)
    tab = cora.open_tab("/donors")
    expect sheet_rows(cora, id).map(row => Text(row.cut(',').0)) == tab.texts(css("tbody a"))
  })
}

test "the form shows who would be skipped on the day that's typed, and the past mailing who was" {
  play(() => {
    WinterBook { cora, ann, ruth, tess, .. } = winter_book()
    tab = cora.open_tab("/mailings/{draft(cora, :thanks, :letter)}")
    tab.click("Log as sent")
    expect says(tab, "3 donors would get an entry.") and not says(tab, "would be skipped")

    tab.type("Sent on", "2027-03-02")
    expect says(tab, "That day hasn't come yet.")
    tab.type("Sent on", "2026-05-31")
    expect tab.texts(css(".skipped p")) == ["Ruth · Sam · Tess"]
    tab.click("Log the mailing")
    expect says(tab, "Nobody would get an entry, so this is still a draft.")

    tab.type("Sent on", "2027-02-10")
    give(cora, tess, "2026-01-02", 5)
    expect becomes_true(15s, () => says(tab, "1 donor would get an entry."))
    expect tab.texts(css(".skipped > *")) == [
      "1 would be skipped, since a gift of theirs was recorded after the drawing up:",
      "Tess",
      "1 would be skipped, since the entry would be out of turn:",
      "Sam",
    ]

    tab.set_network(each(:ok, :lost_reply(1)))
    tab.click("Log the mailing")
    expect becomes_true(45s, () => says(tab, "The mailing is logged."))
    expect tab.texts(css("#story"))
      == ["Sent on Feb 10, 2027, and logged by Cora. 1 donor got an entry, and 2 were skipped."]
    expect rows(tab) == [
      "Ruth | Got an entry | No address | $500 | Strike out",
      "Sam | Skipped as out of turn | 1 Elm St | $30.50",
      "Tess | Skipped for a new gift | No address | $100",
    ]
    expect not tab.is_visible("Log as sent") and not tab.is_visible("Discard")
    expect not tab.is_visible("Select Ruth")

    tab.click("Mailings")
    expect rows(tab)
      == ["Winter thanks | Sent | Thank-you by letter | Feb 10, 2027, logged by Cora | 3"]
    expect ann.open_tab("/donors/{ruth}").texts(css(".history li:first-child :is(strong, small)"))
      == ["Thanked by letter", "Feb 10, 2027 · Cora · in the mailing “Winter thanks”"]
  })
}

test "a letter's form counts who has no address, leaving out the skipped, and they get entries" {
  play(() => {
    WinterBook { cora, ruth, .. } = winter_book()
    set_address(cora, ruth, " \n\u{a0}")
    tab = cora.open_tab("/mailings/{draft(cora, :thanks, :letter)}")
    tab.click("Log as sent")
    expect says(tab, "3 donors would get an entry.") and says(tab, "2 of them have no address")

    // That day is out of turn for Ruth, who has no address, and for Sam, who has one.
    tab.type("Sent on", "2027-01-04")
    expect says(tab, "1 donor would get an entry.") and says(tab, "1 of them has no address")

    tab.type("Sent on", "2027-03-01")
    tab.click("Log the mailing")
    expect says(tab, "3 donors got an entry.")
  })
}

test "an email's form doesn't speak of addresses" {
  play(() => {
    cora = winter_book().cora
    tab = cora.open_tab("/mailings/{draft(cora, :thanks, :email)}")
    tab.click("Log as sent")
    expect tab.texts(css("dialog p")) == ["2 donors would get an entry."]
  })
}

test "a form that another coordinator has beaten to it says so, and logs nothing more" {
  play(() => {
    WinterBook { cora, bo, uma, .. } = winter_book()
    id = draft(cora, :update, :email)
    tab = cora.open_tab("/mailings/{id}")
    tab.click("Log as sent")
    tab.type("What did their gifts do?", "The walls are up")
    _ = post(cora, id, note: "The roof is on")
    wait(15s)
    tab.click("Log the mailing")
    expect says(tab, "This mailing has been logged already.")
    expect bo.open_tab("/donors/{uma}").texts(css(".history p")) == ["The roof is on"]
  })
}

test "after confirming, a coordinator strikes out one entry and then the whole mailing" {
  play(() => {
    cora = winter_book().cora
    id = draft(cora, :thanks, :email)
    _ = post(cora, id)
    tab = cora.open_tab("/mailings/{id}")
    tab.click("Strike out the entry for Tess")
    tab.click("Strike it out")
    tab.click("Strike out the mailing")
    tab.click("Cancel")
    expect tab.texts(css("tbody .badge")) == ["Got an entry", "Entry struck out"]

    tab.click("Strike out the mailing")
    tab.click("Strike it out")
    expect tab.texts(css("main .badge")) == ["Struck out", "Entry struck out", "Entry struck out"]
    expect says(tab, "Cora struck it out.")
      and tab.texts(css("main > header button")) == ["Download"]
  })
}

test "5,000 imported donors are thanked and updated by two letters" {
  set_time_limit(3m)
  play(() => {
    cora = coordinator()
    var sheet = "Donor,Date,Amount,Address\nDonor 1,2026-06-01,10,\"Flat 2, Elm House\nLeeds\"\n"
    for n in 2..=5_000 { sheet.add("Donor {n},2026-06-01,10,\n") }
    _ = import_sheet(cora, sheet)

    tab = cora.open_tab("/mailings")
    for (what, note) in [("A thank-you", ""), ("An update", "The roof is on")] {
      draw_up(tab, "Spring letter", what, "By letter")
      tab.click("Download")
      tab.click("Log as sent")
      tab.type(css("textarea"), note)
      tab.click("Log the mailing")
      expect says(tab, "5,000 donors got an entry.")
    }

    lines = tab.downloads()[0].text().split_text("\r\n").list()
    expect lines[1]
      == `"Donor 1","","Flat 2, Elm House` + "\n" + `Leeds","1","10.00","2026-06-01",""`
    expect lines[5_000..] == ["Donor 5000,,,1,10.00,2026-06-01,", ""]
    split = cora.send(Server.giving.overview(:last_year)).split
    expect split.total == 50_000 and split.owed == 0
    expect cora.send(Server.donors.list()).count(it => it.welcome_day == date("2027-03-15"))
      == 5_000
  })
}

import test_tabs { css }
import server/scenarios { becomes_true }
import ../account { coordinator }
import ../books { busy_book, ready_to_ask }
import ../contacts { tell }
import ../donors { add_donor }
import ../gifts { give }
import ../main { play }
import ./reading { rows, says }

with scenarios, test_tabs

test "the overview has last year's figure, its parts, and who is owed" {
  play(() => {
    tab = busy_book().0.open_tab("/overview")
    expect tab.texts(css(".headline strong")) == ["$550.50"]
    expect says(tab, "of 2026's giving came from people who are still owed")
    expect says(tab, "That's 7% of $7,550.50, and 3 of 6 donors.")
    expect tab.texts(css(".legend dt")) == ["Owed thanks", "Owed an update", "Thanked and updated"]
    expect tab.texts(css(".legend dd")) == ["$150.50 2%", "$400 5%", "$7,000 93%"]
    expect ["thank", "update", "ask"].map(
      tone => tab.attribute(css(".large .tone-{tone}"), "style") else ""
    ) == ["width: 2%;", "width: 5%;", "width: 93%;"]
    expect rows(tab, "#shares") == [
      "Ann | 2 of 3 | $520.50 | $1,520.50",
      "Unassigned | 1 of 1 | $30 | $30",
      "Bo | 0 of 2 | $0 | $6,000",
    ]
    bars =
      [1, 2, 3].map(row => tab.attribute(css("tr:nth-child({row}) .bar"), "aria-label") else "")
    expect bars == [34, 100, 0].map(percent => "{percent}% is from people who are owed")
    expect rows(tab, "#owed") == [
      "Sam | Share an update | Ann | $400",
      "Ruth | Say thanks | Ann | $120.50",
      "Wes | Say thanks | Unassigned | $30",
    ]

    tab.click("This year")
    expect tab.texts(css(".headline strong")) == ["$16"] and says(tab, "of 2027's giving")
    expect says(tab, "100% of $16, and 2 of 2 donors.")
  })
}

test "a coordinator's first screen has the figure, which falls as volunteers work" {
  play(() => {
    (cora, ann, _) = busy_book()
    tab = cora.open_tab("/")
    expect says(tab, "$550.50 of 2026's giving") and not says(ann.open_tab("/"), "2026's giving")
    tell(ann, ann.send(Server.donors.list())[1].id, "2027-03-01")
    expect becomes_true(15s, () => says(tab, "$150.50 of 2026's giving"))
  })
}

test "a small debt isn't rounded away" {
  play(() => {
    cora = ready_to_ask().0
    give(cora, add_donor(cora, "Sam"), "2027-01-01", 0.10)
    tab = cora.open_tab("/overview?period=this_year")
    expect tab.texts(css(".legend dd")) == ["$0.10 under 1%", "$0 0%", "$50 over 99%"]
  })
}

test "a year with no gifts says so" {
  play(() => {
    expect says(coordinator().open_tab("/overview"), "No gifts are recorded for 2026.")
  })
}

import test_tabs { BrowserTab, css }
import server/scenarios
import ../books { busy_book, ruth_millers_book, small_charity }
import ../donors { add_donor }
import ../gifts { give }
import ../main { play }
import ../people { invited }
import ./reading { rows, says }

with scenarios, test_tabs

test "the table has each donor's next step and welcome day" {
  play(() => {
    (cora, _, bo) = busy_book()
    expect rows(cora.open_tab("/donors")) == [
      "Ruth | Say thanks | Mar 15, 2027 at the soonest | Dec 31, 2026 | $20.50 | Ann",
      "Sam | Share an update | Mar 15, 2027 at the soonest | Jan 1, 2027 | $7 | Ann",
      "Tess | Ready to ask | Now | Jun 1, 2026 | $1,000 | Ann",
      "Uma | Quiet time | Mar 6, 2027 | Jun 1, 2026 | $2,000 | Bo",
      "Vic | Awaiting an answer | May 30, 2027 at the soonest | Jun 1, 2026 | $4,000 | Bo",
      "Wes | Say thanks | Mar 15, 2027 at the soonest | Nov 1, 2026 | $30 | Unassigned",
      "Xena | Say thanks | Mar 15, 2027 at the soonest | Feb 28, 2027 | $9 | Ann",
      "Yuri | No gift yet | After a first gift | Bo",
    ]

    tab = bo.open_tab("/donors?filter=step:wait,step:thank")
    expect rows(tab) == ["Uma | Quiet time | Mar 6, 2027 | Jun 1, 2026 | $2,000"]
    expect not tab.is_visible("Add a donor")
  })
}

test "a coordinator assigns several donors at once" {
  play(() => {
    (cora, _, bo) = busy_book()
    tab = cora.open_tab("/donors")
    tab.click("Select Ruth")
    tab.click("Select Wes")
    tab.click("Assign 2 donors")
    tab.type("Their volunteer", "Bo")
    tab.click("Assign")
    expect bo.send(Server.donors.list()).map(it => it.name) == ["Ruth", "Uma", "Vic", "Wes", "Yuri"]
  })
}

test "a coordinator adds a donor, after being told that the name is taken" {
  play(() => {
    (cora, ann, _) = small_charity()
    tab = cora.open_tab("/donors")
    tab.click("Add a donor")
    tab.type("Name", "ruth")
    tab.type("Phone", "555 0101")
    tab.type("Their volunteer", "Ann")
    tab.click("Add to the book")
    expect says(tab, "That name is in the book already.")

    tab.type("Name", "Ruth B.")
    tab.click("Add to the book")
    expect ann.send(Server.donors.list()).map(it => it.phone) == ["", "555 0101"]
  })
}

// Returns whether each match lies within the page's margins.
fn is_in_view(tab: BrowserTab, target: Str) -> Bool {
  page = tab.bounding_box(css("main > header"))
  tab.bounding_boxes(target)
    .all(box => page.x <= box.x and box.x + box.width <= page.x + page.width)
}

test "in a window 1024 px wide, a coordinator sees whose each donor is" {
  play(() => {
    cora = ruth_millers_book().0
    give(cora, add_donor(cora, "Sam Lee"), "2027-02-01")
    tab = cora.open_tab("/donors")
    tab.resize(1024, 800)
    expect is_in_view(tab, css("td span", text: "Ann"))
    expect is_in_view(tab, css("td span", text: "Unassigned"))
  })
}

test "from 1024 px up, the whole table is in view, with every step and the widest cells" {
  play(() => {
    cora = busy_book().0
    volunteer_id = invited("W".repeat(60)).1
    for name in ["W".repeat(100), "Featherstonehaugh ".repeat(5)] {
      give(cora, add_donor(cora, name, volunteer_id), "2026-12-28", 999_999_999.99)
    }

    // The first width is what a scroll bar leaves of 1024 px. A sorted column's heading is wider.
    tab = cora.open_tab("/donors?sort={each("name", "volunteer")}")
    for width in [1007, 1024, 1100, 1200, 1279, 1280, 1440, 1920] {
      tab.resize(width, 800)
      expect is_in_view(tab, css("tbody :is(a, span)"))
      expect not tab.overflows_horizontally(css("html, div:has(> table)"))
    }
  })
}

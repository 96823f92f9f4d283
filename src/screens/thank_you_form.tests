// A thank-you's form lists the gifts that it's for.
import test_tabs { BrowserTab, css }
import server/scenarios { TestClient, becomes_true }
import ../books { ready_to_ask }
import ../gifts { give }
import ../main { play }
import ../timeline { strike_out }
import ./reading { says }

with scenarios, test_tabs

fn listed(tab: BrowserTab) -> List<Text> { tab.texts(css("form li")) }

fn thank_you_form(ann: TestClient, path: Str) -> BrowserTab {
  tab = ann.open_tab(path)
  tab.click("Log a thank-you for Ruth")
  tab
}

test "the form lists a gift that was recorded late, and not the one that was thanked for" {
  play(() => {
    (cora, ann, ruth) = ready_to_ask()
    give(cora, ruth, "2026-11-01", 500, "Roof")
    tab = thank_you_form(ann, each("/", "/donors/{ruth}"))
    expect listed(tab) == ["$500 on Nov 1, 2026 (Roof)"]
    expect not tab.has_text(css("form"), "Jan 5") and not tab.has_text(css("form"), "more")
  })
}

test "it shows the five with the latest days and counts the rest, even as they're recorded" {
  play(() => {
    (cora, ann, ruth) = ready_to_ask()
    give(cora, ruth, "2026-11-01", 500, "Roof")
    for day in 1..=4 { give(cora, ruth, "2027-02-0{day}", 1) }
    tab = thank_you_form(ann, "/donors/{ruth}")
    expect listed(tab).size == 5 and not tab.has_text(css("form"), "more")

    for day in 5..=6 { give(cora, ruth, "2027-02-0{day}", 1) }
    expect becomes_true(15s, () => says(tab, "And 2 more gifts."))
    expect listed(tab) == [6, 5, 4, 3, 2].map(day => "$1 on Feb {day}, 2027")
  })
}

test "of two gifts on one day the later comes first, and one that's struck out is left out" {
  play(() => {
    (cora, ann, ruth) = ready_to_ask()
    give(cora, ruth, "2027-02-01", 2)
    give(cora, ruth, "2027-02-01", 1.50)
    give(cora, ruth, "2027-02-01", 3)
    give(cora, ruth, "2027-02-02", 4)
    strike_out(cora, ruth, 6)
    expect listed(thank_you_form(ann, "/"))
      == ["$3 on Feb 1, 2027", "$1.50 on Feb 1, 2027", "$2 on Feb 1, 2027"]
  })
}

test "with no such gift the form names the latest, as an update's form always does" {
  play(() => {
    (cora, ann, ruth) = ready_to_ask()
    is_update = each(false, true)
    if is_update { give(cora, ruth, "2026-11-01", 500) }
    tab = ann.open_tab("/donors/{ruth}")
    tab.click("Log a contact")
    tab.click(if is_update { "An update" } else { "A thank-you" })
    expect says(tab, "Their latest gift was $50 on Jan 5, 2027.") and listed(tab).is_empty()
  })
}

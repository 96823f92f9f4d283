import test_tabs { BrowserTab, css }
import server/scenarios { becomes_true }
import ../account { coordinator, volunteer }
import ../books { busy_book, ready_to_ask }
import ../donors { add_donor, assign_to }
import ../gifts { give }
import ../main { play }
import ./reading { says }

with scenarios, test_tabs

fn lane(tab: BrowserTab, step: Str) -> List<Text> { tab.texts(css("[data-step={step}] .who a")) }
fn counts(tab: BrowserTab) -> Text { tab.texts(css(".lane .count")).join(" ") }

test "each donor is in the lane of their next step, with the oldest first" {
  play(() => {
    tab = busy_book().0.open_tab("/")
    expect lane(tab, "thank") == ["Wes", "Ruth", "Xena"] and counts(tab) == "3 1 1 1 1"
    expect tab.texts(css(".who a"))[3..] == ["Sam", "Tess", "Vic", "Uma"]
    expect tab.texts(css(".who .number"))
      == ["$30", "$20.50", "$9", "$7", "$1,000", "$4,000", "$2,000"]
    expect tab.texts(css(".who + small")) == [
      "Gave on Nov 1, 2026 · Unassigned",
      "Gave 60 days ago · Ann",
      "Gave yesterday · Ann",
      "Thanked 3 days ago · Ann",
      "Welcome since Jul 15, 2026 · Ann",
      "Asked today · Bo",
      "Ask from Mar 6, 2027 · Bo",
    ]

    expect tab.texts(css(".soonest")) == List.filled(4, Text("No request before Mar 15, 2027"))

    tab.type("Whose donors", "Bo")
    expect counts(tab) == "0 0 0 1 1" and says(tab, "Every gift has been acknowledged.")
    tab.type("Whose donors", "Unassigned")
    tab.reload()
    expect counts(tab) == "1 0 0 0 0"
    tab.visit("/?volunteer=someone-who-left")
    expect counts(tab) == "3 1 1 1 1"
  })
}

test "a volunteer's thank-you moves the donor along on the coordinator's screen too" {
  play(() => {
    (cora, ann, _) = busy_book()
    (office, tab) = (cora.open_tab("/"), ann.open_tab("/"))
    expect counts(tab) == "2 1 1 0 0"
    tab.click("Log a thank-you for Ruth")
    tab.click("Save")
    expect lane(tab, "update") == ["Sam", "Ruth"]
    expect becomes_true(15s, () => lane(office, "thank") == ["Wes", "Xena"])
  })
}

test "a request's form stays to explain itself when a gift moves the donor" {
  play(() => {
    (cora, ann, ruth) = ready_to_ask()
    tab = ann.open_tab("/")
    tab.click("Open a request for Ruth")
    give(cora, ruth, "2027-03-01")
    expect becomes_true(15s, () => lane(tab, "thank") == ["Ruth"]) and says(tab, "Don't ask yet.")
  })
}

test "a long lane is shown a few at a time" {
  play(() => {
    cora = coordinator()
    for day in 1..=7 { give(cora, add_donor(cora, "Donor {day}"), "2027-02-0{day}") }
    tab = cora.open_tab("/")
    expect lane(tab, "thank").size == 5 and counts(tab) == "7 0 0 0 0"
    tab.click("Show 2 more")
    expect lane(tab, "thank").size == 7
  })
}

test "an empty book tells each person what happens first" {
  play(() => {
    expect says(coordinator().open_tab("/"), "Here's how to begin.")
    expect says(volunteer("ann").open_tab("/"), "You have no donors yet.")
  })
}

test "a volunteer is told if a donor is reassigned while their form is open" {
  play(() => {
    (cora, ann, ruth) = ready_to_ask()
    tab = ann.open_tab("/")
    tab.click("Open a request for Ruth")
    assign_to(cora, [ruth], "")
    expect becomes_true(15s, () => says(tab, "That donor has just been taken off your list"))
  })
}

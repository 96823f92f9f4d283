import test_tabs { BrowserTab, css }
import server/scenarios { becomes_true, wait }
import ../books { ready_to_ask, small_charity }
import ../donors { summary_of }
import ../gifts { give }
import ../main { play }
import ../requests { ask }
import ./reading { says }

with scenarios, test_tabs

fn next_step(tab: BrowserTab) -> Text { tab.texts(css(".next-step h2")).join("") }
fn current_stage(tab: BrowserTab) -> Text { tab.texts(css(".path [aria-current] strong")).join("") }

test "a volunteer thanks, updates, waits, asks and logs the answer" {
  play(() => {
    (cora, ann, ruth) = small_charity()
    give(cora, ruth, "2027-02-01", 25, "Winter coats")
    tab = ann.open_tab("/donors/{ruth}")
    expect current_stage(tab) == "Thank-you"
    tab.click("Log a thank-you for Ruth")
    expect tab.texts(css("form li")) == ["$25 on Feb 1, 2027 (Winter coats)"]
    expect tab.value("When") == "2027-03-01"
    tab.type("When", "2027-02-02")
    tab.click("Save")

    expect current_stage(tab) == "Update"
    tab.click("Log an update for Ruth")
    expect says(tab, "Their latest gift was $25 on Feb 1, 2027 (Winter coats).")
    tab.type("How", "Letter or card")
    tab.type("When", "2027-02-16")
    tab.type("What did their gift do?", "It bought two coats.")
    tab.click("Save")
    expect next_step(tab) == "Quiet time" and not tab.is_visible("Open a request for Ruth")

    tab.hide()
    wait(15h)
    tab.show()
    expect current_stage(tab) == "Request welcome"
    tab.click("Open a request for Ruth")
    tab.type("Amount to ask for", "40")
    tab.click("Open the request")
    tab.click("Log an answer for Ruth")
    tab.type("Their answer", "No reply")
    tab.click("Close the request")
    expect tab.texts(css(".entry strong")) == [
      "Didn't reply",
      "Was asked for $40",
      "Heard an update by letter",
      "Thanked by phone",
      "Gave $25",
    ]
    expect tab.texts(css(".path .when"))[3] == "May 31, 2027"
  })
}

test "a gift blocks a request whose form was already open" {
  play(() => {
    (cora, ann, ruth) = ready_to_ask()
    tab = ann.open_tab("/donors/{ruth}")
    tab.click("Open a request for Ruth")
    give(cora, ruth, "2027-03-01")
    expect becomes_true(15s, () => says(tab, "Don't ask yet."))
    tab.click("Open the request")
    expect says(tab, "so the request wasn't opened") and summary_of(ann, ruth).asked is none
  })
}

test "a gift that overtakes a request on its way blocks it" {
  play(() => {
    (cora, ann, ruth) = ready_to_ask()
    tab = ann.open_tab("/donors/{ruth}")
    tab.click("Open a request for Ruth")
    tab.set_network(:late_request(2s))
    tab.click("Open the request")
    give(cora, ruth, "2027-03-01")
    expect becomes_true(
      15s,
      () => says(tab, "so the request wasn't opened") and next_step(tab) == "Say thanks",
    )
  })
}

test "a thank-you is stopped once if another gift comes while it's being typed" {
  play(() => {
    (cora, ann, ruth) = small_charity()
    give(cora, ruth, "2027-02-01")
    tab = ann.open_tab("/donors/{ruth}")
    tab.click("Log a thank-you for Ruth")
    give(cora, ruth, "2027-02-02")
    expect becomes_true(15s, () => says(tab, "Does this cover it too?"))
    tab.click("Save")
    expect summary_of(ann, ruth).step is :thank
    tab.click("Save")
    expect summary_of(ann, ruth).step is :update
  })
}

test "a volunteer is told when a date is ahead, or too early to count" {
  play(() => {
    (cora, ann, ruth) = small_charity()
    give(cora, ruth, "2027-02-01")
    tab = ann.open_tab("/donors/{ruth}")
    tab.click("Log a thank-you for Ruth")
    tab.type("When", "2027-03-02")
    tab.click("Save")
    expect says(tab, "That day hasn't come yet.")
    tab.type("When", "2027-01-31")
    tab.click("Save")
    expect says(tab, "thanks are still owed") and next_step(tab) == "Say thanks"
  })
}

test "a request opens once, whatever the network does" {
  play(() => {
    (_, ann, ruth) = ready_to_ask()
    tab = ann.open_tab("/donors/{ruth}")
    tab.click("Open a request for Ruth")
    tab.set_network(each(:lost_request(1), :lost_reply(1), :repeat(5s)))
    tab.click("Open the request")
    wait(45s)
    expect tab.texts(css(".entry strong")).count(it => it == "Was asked for a gift") == 1
    expect not tab.is_visible("Open the request")
  })
}

test "a coordinator is told whose turn it is to ask" {
  play(() => {
    (cora, _, ruth) = ready_to_ask()
    tab = cora.open_tab("/donors/{ruth}")
    expect says(tab, "Only Ann can ask.") and not tab.is_visible("Open a request for Ruth")
  })
}

test "an update that comes before the thank-you is kept, with a warning" {
  play(() => {
    (cora, ann, ruth) = small_charity()
    give(cora, ruth, "2027-02-01")
    tab = ann.open_tab("/donors/{ruth}")
    tab.click("Log a contact")
    tab.click("An update")
    expect says(tab, "this update will be kept but won't count")
    tab.type("What did their gift do?", "It mended the roof.")
    tab.click("Save")
    expect says(tab, "an update is still owed") and next_step(tab) == "Say thanks"
    expect tab.texts(css(".entry p")) == ["It mended the roof."]
  })
}

test "an answer can be logged while a gift that was recorded late is owed its thanks" {
  play(() => {
    (cora, ann, ruth) = ready_to_ask()
    ask(ann, ruth)
    give(cora, ruth, "2026-01-01")
    tab = ann.open_tab("/donors/{ruth}")
    tab.click("Log a contact")
    tab.click("An answer")
    tab.click("Close the request")
    expect summary_of(ann, ruth).asked is none and next_step(tab) == "Say thanks"
  })
}

test "a thank-you for a gift that isn't in the book yet is kept, with a warning" {
  play(() => {
    (_, ann, ruth) = small_charity()
    tab = ann.open_tab("/donors/{ruth}")
    tab.click("Log a contact")
    tab.click("A thank-you")
    tab.click("Save")
    expect says(tab, "Saved, but no gift of theirs is recorded yet, so it won't count.")
    expect tab.texts(css(".entry strong")) == ["Thanked by phone"]
  })
}

import test_tabs { css }
import server/scenarios
import ../books { busy_book, ready_to_ask, small_charity }
import ../contacts { tell, thank }
import ../donors { details_of }
import ../gifts { give }
import ../main { play }
import ../people { invited }
import ./reading { says }

with scenarios, test_tabs

test "the path shows how far each donor has come since their latest gift" {
  play(() => {
    tab = busy_book().0.open_tab("/")
    for (name, path) in [
      ("Ruth", "Dec 31, 2026 > Owed > After the thank-you > Mar 15, 2027 at the soonest"),
      ("Sam", "Jan 1, 2027 > Feb 26, 2027 > Owed > Mar 15, 2027 at the soonest"),
      ("Tess", "Jun 1, 2026 > Jun 2, 2026 > Jul 1, 2026 > Now"),
      ("Uma", "Jun 1, 2026 > Jun 2, 2026 > Feb 20, 2027 > Mar 6, 2027"),
      ("Vic", "Jun 1, 2026 > Jun 2, 2026 > Jul 1, 2026 > Mar 1, 2027"),
      ("Yuri", "None yet > After a gift > After the thank-you > After a first gift"),
    ] {
      tab.visit("/donors")
      tab.click(name)
      expect tab.texts(css(".path .when")).join(" > ") == path
    }
  })
}

test "the history is newest first, and marks what doesn't count" {
  play(() => {
    (cora, ann, ruth) = small_charity()
    give(cora, ruth, "2027-02-01", 25)
    give(cora, ruth, "2026-02-01", 10.05)
    tell(ann, ruth, "2027-02-02")
    thank(ann, ruth, "2027-02-02")
    tab = ann.open_tab("/donors/{ruth}")
    expect tab.texts(css(".entry strong"))
      == ["Thanked by phone", "Heard an update by phone", "Gave $25", "Gave $10.05"]
    expect tab.texts(css(".entry small"))[1..3] == ["Feb 2, 2027 · Ann", "Feb 1, 2027 · Cora"]
    expect tab.count(css(".entry .badge")) == 1 and tab.count(css("li:nth-child(2) .badge")) == 1
    expect tab.texts(css(".facts dd")) == ["Ann", "$35.05"]
  })
}

test "a volunteer notes a donor's wishes, which move the welcome day" {
  play(() => {
    (_, ann, ruth) = ready_to_ask()
    tab = ann.open_tab("/donors/{ruth}")
    tab.click("Edit details")
    tab.type("No request before", "2027-09-01")
    tab.type("Phone", "555 0101")
    tab.type("Email", "ruth@example.org")
    tab.type("Good to know", "Call early.")
    tab.click("Save")
    expect tab.texts(css(".facts dd")) == [
      "555 0101",
      "ruth@example.org",
      "Call early.",
      "No request before Sep 1, 2027",
      "Ann",
      "$50",
    ]
    expect tab.attribute("555 0101", "href") == "tel:5550101"
    expect tab.attribute("ruth@example.org", "href") == "mailto:ruth@example.org"
    expect tab.texts(css(".path .when"))[3] == "Sep 1, 2027"

    tab.click("Edit details")
    tab.click("They never want to be asked for money")
    tab.click("Save")
    expect tab.texts(css(".path .when"))[3] == "Never, at their wish"
    expect not tab.is_visible("Change volunteer")
  })
}

test "a volunteer types an address of up to 254 characters, and each of its lines is shown" {
  play(() => {
    (cora, ann, ruth) = small_charity()
    tab = ann.open_tab("/donors/{ruth}")
    expect not says(tab, "Address")
    tab.click("Edit details")
    tab.type("Address", "é".repeat(255))
    tab.click("Save")
    expect says(tab, "Keep this to 254 characters.")

    tab.type("Address", "é".repeat(254))
    tab.click("Save")
    expect details_of(cora, ruth).address == "é".repeat(254)

    tab.click("Edit details")
    tab.type("Address", "Flat 2\nLeeds")
    tab.click("Save")
    expect details_of(cora, ruth).address == "Flat 2\nLeeds"
    expect tab.texts(css(".facts dt")) == ["Address", "Volunteer", "Given in all"]

    // The volunteer's name, below it, takes one line.
    heights = tab.bounding_boxes(css(".facts dd")).map(box => box.height)
    expect (heights[0] / heights[1]).round() == 2.0
  })
}

test "a donor who was added by mistake is removed, and another volunteer never sees them" {
  play(() => {
    (cora, _, ruth) = small_charity()
    expect says(invited("Bo").0.open_tab("/donors/{ruth}"), "That donor isn't on your list.")
    tab = cora.open_tab("/donors/{ruth}")
    tab.click("Remove donor")
    tab.click("Remove")
    expect tab.address() == "/donors" and says(tab, "There are no donors here yet.")
  })
}

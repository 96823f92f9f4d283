// A donor's postal address is typed or imported, and shown on their page.
import test_tabs { css }
import server/scenarios { TestClient }
import ../books { small_charity }
import ../donors { details_of }
import ../gift_import { import_sheet }
import ../main { play }
import ./reading { says }

with scenarios, test_tabs

fn addresses(cora: TestClient) -> List<Text> {
  cora.send(Server.donors.list()).map(it => copy details_of(cora, it.id).address)
}

test "a volunteer types an address of up to 254 characters, and each of its lines is shown" {
  play(() => {
    (cora, ann, ruth) = small_charity()
    tab = ann.open_tab("/donors/{ruth}")
    expect not says(tab, "Address")
    tab.click("Edit details")
    tab.type("Address", "é".repeat(255))
    tab.click("Save")
    expect says(tab, "Keep this to 254 characters.")

    tab.type("Address", "é".repeat(254))
    tab.click("Save")
    expect addresses(cora) == ["é".repeat(254)]

    tab.click("Edit details")
    tab.type("Address", "Flat 2\nLeeds")
    tab.click("Save")
    expect addresses(cora) == ["Flat 2\nLeeds"]
    expect tab.texts(css(".facts dt")) == ["Address", "Volunteer", "Given in all"]

    // The volunteer's name, below it, takes one line.
    heights = tab.bounding_boxes(css(".facts dd")).map(box => box.height)
    expect (heights[0] / heights[1]).round() == 2.0
  })
}

test "an import gives each donor who has no address the first in their rows" {
  play(() => {
    cora = small_charity().0
    sheet = """
      Donor,Date,Amount,Address
      Ruth,2026-03-01,10,9 Oak St
      Sam,2026-03-01,10,
      Sam,2026-04-01,10,"Flat 2, Elm House
      Leeds"
      Sam,2026-05-01,10,1 Elm St
      """
    _ = import_sheet(cora, sheet)
    expect addresses(cora) == ["9 Oak St", "Flat 2, Elm House\nLeeds"]
    expect import_sheet(cora, "{sheet}\nTess,2026-05-01,10,{"x".repeat(255)}") fails e
      and e.message.starts_with("Check the address on line 7")
  })
}

// A donor's phone number is kept, and its link dials it.
import test_tabs
import server/scenarios
import ../account { coordinator }
import ../donors
import ../gift_import { import_sheet }
import ../main { play }

with scenarios, test_tabs

test "a new donor's phone and email each come from the first of their rows that has it" {
  play(() => {
    cora = coordinator()
    sheet = """
      Donor,Date,Amount,Phone,Email
      Sam Lee,2026-03-01,10,,
      Tess,2026-03-01,10,555 0199,
      Sam Lee,2026-04-01,10,555 0101 ext. 12,
      SAM LEE,2026-05-01,10,555 0102,sam@example.org
      Sam Lee,2026-06-01,10,,lee@example.org
      """
    _ = import_sheet(cora, sheet)
    expect cora.send(Server.donors.list()).map(it => "{it.name}|{it.phone}|{it.email}")
      == ["Sam Lee|555 0101 ext. 12|sam@example.org", "Tess|555 0199|"]
  })
}

test "a link shows the whole number, and doesn't dial its extension" {
  play(() => {
    cora = coordinator()
    _ = import_sheet(cora, "Donor,Date,Amount,Phone\nSam Lee,2026-04-01,10,555 0101 ext. 12")
    tab = cora.open_tab("/")
    expect tab.attribute("555 0101 ext. 12", "href") == "tel:5550101"
    tab.click("Sam Lee")
    expect tab.attribute("555 0101 ext. 12", "href") == "tel:5550101"
  })
}

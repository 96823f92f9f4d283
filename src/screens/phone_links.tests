// A phone number's link dials just the number.
import test_tabs { css }
import server/scenarios
import ../../share/volunteers { nobody }
import ../account { coordinator }
import ../donor { Details }
import ../donors
import ../gift_import { import_sheet }
import ../main { play }

with scenarios, test_tabs

test "a link shows the whole number, and doesn't dial its extension" {
  play(() => {
    cora = coordinator()
    _ = import_sheet(cora, "Donor,Date,Amount,Phone\nSam Lee,2026-04-01,10,555 0101 ext. 12")
    tab = cora.open_tab("/")
    expect tab.attribute("555 0101 ext. 12", "href") == "tel:5550101"
    tab.click("Sam Lee")
    expect tab.attribute("555 0101 ext. 12", "href") == "tel:5550101"
  })
}

table Label | text: Str {
  bare      | ""
  word      | "Tel. "
  marks     | "#, home; "
}

// An address has its plus sign escaped.
table Number | text: Str           | dialed: Str {
  local      | "555 0101"          | "5550101"
  abroad     | "+1 (555) 010-0199" | "%2B15550100199"
  dotted     | "030/555.01"        | "03055501"
}

table Tail  | text: Str {
  nothing   | ""
  extension | " ext. 12"
  letter    | "x12"
  capital   | " X 12"
  pause     | ",12"
  wait      | ";12"
  hash      | " #12"
  another   | " or +44 555 0102"
  russian   | " доб. 12"
  japanese  | " 内線12"
}

test "a link dials just the number, whatever is written before or after it" {
  set_time_limit(2m)
  (label, number) = (each(Label.all), each(Number.all))
  play(() => {
    cora = coordinator()
    for tail in Tail.all {
      phone = "{label.text}{number.text}{tail.text}"
      id = cora.send(Server.donors.add(Details { name: tail.name, phone }, nobody))
      tab = cora.open_tab("/donors/{id}")
      expect tab.texts(css(".facts a")) == [phone]
      expect tab.attribute(css(".facts a"), "href") == "tel:{number.dialed}"
      tab.close()
    }
  })
}

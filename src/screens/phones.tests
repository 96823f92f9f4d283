// A donor's phone number is kept, and its link dials it.
import test_tabs { css }
import server/scenarios
import ../account { coordinator }
import ../donor { Details }
import ../donors
import ../gift_import { import_sheet }
import ../main { play }
import ../state { nobody }

with scenarios, test_tabs

test "a new donor's phone and email each come from the first of their rows that has it" {
  play(() => {
    cora = coordinator()
    sheet = """
      Donor,Date,Amount,Phone,Email
      Sam Lee,2026-03-01,10,,
      Tess,2026-03-01,10,555 0199,
      Sam Lee,2026-04-01,10,555 0101 ext. 12,
      SAM LEE,2026-05-01,10,555 0102,sam@example.org
      Sam Lee,2026-06-01,10,,lee@example.org
      """
    _ = import_sheet(cora, sheet)
    expect cora.send(Server.donors.list()).map(it => "{it.name}|{it.phone}|{it.email}")
      == ["Sam Lee|555 0101 ext. 12|sam@example.org", "Tess|555 0199|"]
  })
}

test "a link shows the whole number, and doesn't dial its extension" {
  play(() => {
    cora = coordinator()
    _ = import_sheet(cora, "Donor,Date,Amount,Phone\nSam Lee,2026-04-01,10,555 0101 ext. 12")
    tab = cora.open_tab("/")
    expect tab.attribute("555 0101 ext. 12", "href") == "tel:5550101"
    tab.click("Sam Lee")
    expect tab.attribute("555 0101 ext. 12", "href") == "tel:5550101"
  })
}

data Row { is_sam: Bool, has_phone: Bool, has_email: Bool }
type Rows = List<Row> where 3 <= it.size <= 8

test "however a sheet's rows are mixed, each new donor gets their first phone and email" (
  rows: Rows,
) {
  play(() => {
    var sheet = "Donor,Date,Amount,Phone,Email\n", model = Map<Text, (Text, Text)>()
    for at, row in rows {
      name: Text = if row.is_sam { "Sam" } else { "Tess" }
      phone: Text = if row.has_phone { "555 010{at}" } else { "" }
      email: Text = if row.has_email { "{at}@example.org" } else { "" }
      sheet.add("{name},2026-03-01,10,{phone},{email}\n")
      edit known = model.get_or_insert(name, ("", ""))
      if known.0 == "" { known.0 = phone }
      if known.1 == "" { known.1 = email }
    }

    cora = coordinator()
    _ = import_sheet(cora, sheet)
    expect cora.send(Server.donors.list()).map(it => (it.phone, it.email)) == model.values()
  })
}

table Label | text: Str {
  bare      | ""
  word      | "Tel. "
  marks     | "#, home; "
}

// An address has its plus sign escaped.
table Number | text: Str           | dialed: Str {
  local      | "555 0101"          | "5550101"
  abroad     | "+1 (555) 010-0199" | "%2B15550100199"
  dotted     | "030/555.01"        | "03055501"
}

table Tail  | text: Str {
  nothing   | ""
  extension | " ext. 12"
  letter    | "x12"
  capital   | " X 12"
  pause     | ",12"
  wait      | ";12"
  hash      | " #12"
  another   | " or +44 555 0102"
  russian   | " доб. 12"
  japanese  | " 内線12"
}

test "a link dials just the number, whatever is written before or after it" {
  set_time_limit(2m)
  (label, number) = (each(Label.all), each(Number.all))
  play(() => {
    cora = coordinator()
    for tail in Tail.all {
      phone = "{label.text}{number.text}{tail.text}"
      id = cora.send(Server.donors.add(Details { name: tail.name, phone }, nobody))
      tab = cora.open_tab("/donors/{id}")
      expect tab.texts(css(".facts a")) == [phone]
      expect tab.attribute(css(".facts a"), "href") == "tel:{number.dialed}"
      tab.close()
    }
  })
}

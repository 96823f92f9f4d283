import server/scenarios
import ../account { coordinator }
import ../donor { Details, Donor }
import ../donors
import ../gift_import { import_sheet }
import ../history { date }
import ../main { play }
import ../timeline

fn problem(text: Str) -> Text {
  _ = read_sheet(text, date("2027-03-01"), Directory([])) catch refusal { return refusal.message }
  "none"
}

test "columns are found by their headings, and blank rows are skipped" {
  text = "\u{feff}Amount, DATE ,Bank,Donor\r\n12.5,2026-05-01,Acme,\"Diaz, Ruth\"\r\n,,,\r\n"
  expect read_sheet(text, date("2027-03-01"), Directory([])).map(it => it.1)
    == [SheetRow { donor: "Diaz, Ruth", date: date("2026-05-01"), amount: 12.50 }]
}

test "a mistake is refused, with its line" {
  start = "Donor,Date,Amount\nRuth,2026-05-01,5\n"
  expect problem("{start}Sam,2027-03-02,5")
    == "Line 3 has the date 2027-03-02. That day hasn't come yet."
  expect problem("{start}Sam,1899-12-31,5") == "Line 3 has the date 1899-12-31. Check the year."
  expect problem("{start}Sam,{each("1900-01-01", "2027-03-01")},5") == "none"
  expect problem("{start}Sam,3/2/26,5")
    == "Check the date on line 3: must be a date, such as 2026-01-02"
  expect problem("{start}Sam,2026-05-01,{each("-5", "$5", "5.001")}")
    .starts_with("Check the amount on line 3")
  expect problem("{start} ,2026-05-01,5").starts_with("Check the donor on line 3")
  expect problem("{start}Sam,5").starts_with("That file can't be read")
  expect problem(each("", "Name,Date,Amount\nRuth,2026-05-01,5"))
    == "The first row needs the headings Donor, Date and Amount, separated by commas."
}

test "a sheet's 1.500 is one and a half, and columns with other headings are ignored"
    with scenarios {
  play(() => {
    cora = coordinator()
    headings = "Donor,Date,Amount,Address,City,E-mail\n"
    _ = import_sheet(cora, "{headings}Eva,2027-02-01,1.500,2 Oak Rd,Leeds,eva@example.org")
    eva = cora.send(Server.timeline.profile(cora.send(Server.donors.list())[0].id))
    expect eva.total_given == 1.50 and eva.details == Details { name: "Eva", address: "2 Oak Rd" }

    // A refusal counts the file's lines, and not its rows.
    second = "{headings}Al,2027-02-01,5,\"Flat 2\nElm House\nLeeds\",,\nBo,2027-02-01,x,,,"
    expect import_sheet(cora, second) fails e
      and e.message.starts_with("Check the amount on line 5")
  })
}

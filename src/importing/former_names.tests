// A sheet still finds a donor who has been renamed.
import test_tabs
import server/scenarios { TestClient, kill, start }
import ../account { coordinator }
import ../donors { add_donor, contact_lines, rename }
import ../gift_import { call_to_save, choose, import_sheet, Preview, sheet_with_details }
import ../gifts { give }
import ../giving
import ../main { play }
import ../screens/reading { says }
import ../timeline

with scenarios, test_tabs

const sheet =
  "Donor,Date,Amount,Phone\nSam Lee,2026-03-01,10,\nSam Lee,2026-04-01,10,555 0101 ext. 12\n"

// Returns Cora, and the id of Samuel Lea, who was imported as Sam Lee.
fn renamed_twice() -> (TestClient, Text) {
  cora = coordinator()
  _ = import_sheet(cora, sheet)
  sam = copy cora.send(Server.donors.list())[0].id
  rename(cora, sam, "Sam Lea")
  rename(cora, sam, "Samuel Lea")
  (cora, sam)
}

fn totals(cora: TestClient) -> List<Text> {
  cora.send(Server.donors.list())
    .map(it => "{it.name} {cora.send(Server.timeline.profile(it.id)).total_given}")
}

test "a row goes to the donor who used to have its name, even after a restart" {
  play(() => {
    (cora, _) = renamed_twice()
    kill()
    start([])
    expect import_sheet(cora, sheet)
      == Preview { gift_count: 0, total: 0, skipped_count: 2, new_donors: [], filled_count: 0 }
    expect import_sheet(cora, "{sheet}SAM LEA,2026-05-01,20,")
      == Preview { gift_count: 1, total: 20, skipped_count: 2, new_donors: [], filled_count: 0 }
    expect totals(cora) == ["Samuel Lea 40.00"]
  })
}

test "a former name is found with another dash" {
  play(() => {
    cora = coordinator()
    jo = add_donor(cora, "Jo Smith-Lee")
    give(cora, jo, "2026-06-01", 10)
    rename(cora, jo, "Jo Lee")
    expect import_sheet(cora, sheet_with_details(["Jo Smith–Lee,2026-06-01,10,,,"]))
      == Preview { gift_count: 0, total: 0, skipped_count: 1, new_donors: [], filled_count: 0 }
  })
}

test "a former name is free for a new donor, and a sheet is refused once both have given it up" {
  play(() => {
    (cora, _) = renamed_twice()
    namesake = add_donor(cora, "Sam Lee")
    _ = import_sheet(cora, "Donor,Date,Amount\nSam Lee,2026-03-01,10")
    expect totals(cora) == ["Samuel Lea 20.00", "Sam Lee 10.00"]

    refused = "Donor,Date,Amount\nSam Lee,2026-06-01,5\nTess,2026-06-01,5"
    saving = call_to_save(cora, refused)
    rename(cora, namesake, "Sam Leigh")
    advice = "Line 2 has the name Sam Lee, which more than one donor used to have. Change it to the name that its donor has now, and choose the file again."
    expect cora.send(saving) fails e and e.message == advice

    tab = choose(cora, refused)
    expect says(tab, advice) and tab.is_disabled("Import these gifts")
    expect totals(cora) == ["Samuel Lea 20.00", "Sam Leigh 10.00"]
  })
}

test "a gift accounts for one row, whichever of its donor's names the rows have" {
  play(() => {
    (cora, sam) = renamed_twice()
    rename(cora, sam, "Sam Lee")
    rename(cora, sam, "Samuel Lea")
    both = "Donor,Date,Amount\nSam Lee,2026-03-01,10\nSamuel Lea,2026-03-01,10"
    expect import_sheet(cora, both)
      == Preview { gift_count: 1, total: 10, skipped_count: 1, new_donors: [], filled_count: 0 }
    expect import_sheet(cora, both).gift_count == 0
  })
}

test "a namesake gets the rows of the donor who used to have the name, and the gift counts twice" {
  play(() => {
    cora = coordinator()
    first = add_donor(cora, "John Smith")
    give(cora, first, "2026-06-01", 100)
    rename(cora, first, "John Smith (Leeds)")
    _ = add_donor(cora, "John Smith")
    expect import_sheet(cora, "Donor,Date,Amount,Address\nJohn Smith,2026-06-01,100,1 Leeds Rd")
      == Preview { gift_count: 1, total: 100, skipped_count: 0, new_donors: [], filled_count: 1 }
    expect totals(cora) == ["John Smith (Leeds) 100.00", "John Smith 100.00"]
    expect contact_lines(cora) == ["John Smith (Leeds)|||", "John Smith|||1 Leeds Rd"]
    expect cora.send(Server.giving.overview(:last_year)).split.total == 200
  })
}

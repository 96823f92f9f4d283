import csv
import tasks
import test_tabs
import server/scenarios { TestClient }
import ./account { coordinator }
import ./books { steps, winter_book, WinterBook }
import ./contacts { thank }
import ./donors { add_donor }
import ./gifts { give }
import ./mailing_lists
import ./main { play }
import ./people { invited }
import ./timeline { strike_out }

with scenarios, test_tabs

pub fn draft(
  cora: TestClient,
  reason: Reason,
  medium: Medium,
  title: Title = "Winter thanks",
) -> Text {
  cora.send(Server.mailings.draw_up(title, reason, medium))
}

pub fn download(cora: TestClient, id: Str) -> Text {
  tab = cora.open_tab("/mailings/{id}")
  tab.click("Download")
  sheet = tab.downloads().last()?.text() else panic("nothing was downloaded")
  tab.close()
  sheet
}

// Returns the download's rows after its headings, without the quotes that a cell may have.
pub fn sheet_rows(cora: TestClient, id: Str) -> List<Text> {
  sheet = download(cora, id)
  var reader = csv.named_reader(sheet, ',', max_cells: 7), rows = List<Text>()
  while reader.next() { rows.push(reader.row.join(",")) }
  rows
}

pub fn listed_names(cora: TestClient, id: Str) -> List<Text> {
  cora.send(Server.mailing_lists.detail(id)).recipients.map(it => it.name).sorted()
}

fn left_off(cora: TestClient, id: Str) -> Int {
  cora.send(Server.mailing_lists.detail(id)).heading.left_off_count
}

test "a draft lists whoever is owed, leaving off those on another draft or with no email" {
  play(() => {
    book = winter_book()
    by_email = draft(book.cora, :thanks, :email)
    expect left_off(book.cora, by_email) == 1
    expect sheet_rows(book.cora, by_email) == [
      "Ruth,ruth@example.org,,1,500.00,2026-11-01,Roof",
      "Tess,tess@example.org,,1,100.00,2026-06-01,",
    ]
    expect draft(book.cora, :thanks, :email) fails e
      and e.message
        == "The list would be empty. It leaves off 3 donors for being on another draft, or having no email."

    by_letter = draft(book.cora, :thanks, :letter)
    expect left_off(book.cora, by_letter) == 2
    expect download(book.cora, by_letter)
      == "\u{feff}Donor,Email,Address,Gifts,Total,Latest,Purpose\r\nSam,,1 Elm St,2,30.50,2027-02-20,Meals\r\n"

    expect draft(book.cora, :thanks, :letter) fails e
      and e.message.starts_with("The list would be empty")
    expect steps(book) == [:thank, :thank, :thank, :update]
    expect book.cora.send(Server.mailing_lists.all()).map(it => it.id) == [by_letter, by_email]
  })
}

test "a draft of thanks keeps nobody off an update, whose row has the latest gift alone" {
  play(() => {
    WinterBook { cora, ann, sam, .. } = winter_book()
    _ = draft(cora, :thanks, :letter)
    thank(ann, sam, "2027-03-01")
    expect sheet_rows(cora, draft(cora, :update, :letter))
      == ["Sam,,1 Elm St,1,20.50,2027-02-20,Meals", "Uma,uma@example.org,,1,40.00,2026-12-01,"]
  })
}

test "a thank-you's row has every unthanked gift, or with none of those the latest gift" {
  play(() => {
    cora = coordinator()
    expect draft(cora, :thanks, :letter) fails e and e.message.contains("nobody's next step")

    many = add_donor(cora, "Many")
    for purpose in ["a", "b", "c", "d", "e", "f"] { give(cora, many, "2027-02-01", 1.25, purpose) }
    give(cora, many, "2026-02-01", 2, "Earlier")

    // Each gift has a thank-you, but none follows both.
    none_left = add_donor(cora, "None left")
    give(cora, none_left, "2027-02-01", 7, "Latest")
    thank(cora, none_left, "2027-02-01")
    give(cora, none_left, "2026-02-01", 9)
    thank(cora, none_left, "2026-02-01")
    expect sheet_rows(cora, draft(cora, :thanks, :letter))
      == ["Many,,,7,9.50,2027-02-01,f", "None left,,,1,7.00,2027-02-01,Latest"]
  })
}

test "a title has 1 to 100 characters" {
  expect Title.of(each("", " ", "é".repeat(101))) is none
  expect Title.of(each("a", "é".repeat(100))) is not none
}

test "any coordinator takes donors off a draft, which frees them for another" {
  play(() => {
    (book, (dee, _)) = (winter_book(), invited("Dee", :coordinator))
    first = draft(book.cora, :thanks, :letter)
    dee.send(Server.mailings.take_off(first, [book.tess, book.uma, book.ruth]))
    expect listed_names(dee, first) == ["Sam"]
    expect listed_names(dee, draft(dee, :thanks, :letter)) == ["Ruth", "Tess"]

    // Uma is owed thanks from now on, but nobody joins a draft.
    give(dee, book.uma, "2027-03-01")
    dee.send(Server.mailings.take_off(first, [book.sam]))
    expect listed_names(dee, first).is_empty()
  })
}

test "a removed donor drops off a draft, and discarding it frees the rest" {
  play(() => {
    WinterBook { cora, tess, .. } = winter_book()
    id = draft(cora, :thanks, :email)
    strike_out(cora, tess, 0)
    cora.send(Server.donors.remove(tess))
    expect listed_names(cora, id) == ["Ruth"]
    expect sheet_rows(cora, id) == ["Ruth,ruth@example.org,,1,500.00,2026-11-01,Roof"]
    expect cora.send(Server.mailing_lists.all()).map(it => it.listed_count) == [1]

    cora.send(Server.mailings.discard(id))
    expect cora.send(Server.mailing_lists.all()).is_empty()
    expect cora.send(Server.mailings.discard(id)) fails e and e.kind is :not_found
    expect listed_names(cora, draft(cora, :thanks, :letter)) == ["Ruth", "Sam"]
  })
}

test "of two drafts that are drawn up at once, only one gets the donors" {
  play(() => {
    cora = winter_book().cora
    simulate(only: [], () => {
      drawing_up = Server.mailings.draw_up("Winter thanks", :thanks, :letter)
      _ = tasks.map_index(2, _ => cora.post_call(drawing_up))
      expect cora.send(Server.mailing_lists.all()).map(it => it.listed_count) == [3]
    })
  })
}

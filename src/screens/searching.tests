// The page's four searches: those of Donors, Gifts, a mailing's list and "Record a gift".
import test_tabs { css }
import server/scenarios
import ../account { coordinator }
import ../books { ruth_millers_book, small_charity }
import ../donors { add_donor, rename }
import ../gift_import { import_sheet, sheet_of_gifts }
import ../gifts { give }
import ../mailings { draft }
import ../main { play }
import ../spellings { assorted_names }
import ./reading { says }

with scenarios, test_tabs

const plain_marks = `A'b'c'd "E" f-g-h-i-j-k-l`
const ornate_marks = "A‘b’cʼd “E” f‐g‑h‒i–j—k―l"

table Search      | saved: Str            | typed: Str {
  spacing_saved   | "Ruth \t\nMiller"     | "ruth miller"
  spacing_typed   | "Ruth Miller"         | "ruth \u{a0}mil"
  invisible_saved | "Ruth Mil\u{200b}ler" | "ruth miller"
  invisible_typed | "Ruth Miller"         | "ruth\u{200b} mil"
  joiner_saved    | "B\u{2060}ob"         | "bob"
  joiner_twice    | "B\u{2060}ob"         | "bo\u{2060}b"
  marks_saved     | ornate_marks          | plain_marks
  marks_typed     | plain_marks           | ornate_marks
}

test "each search ignores spacing, invisible characters and a mark's style, saved or typed" {
  set_time_limit(5m)
  search = each(Search.all)
  play(() => {
    (cora, _, ruth) = small_charity()
    rename(cora, ruth, search.saved)
    names = assorted_names().filter(name => name != search.saved) + ["Sam Lee", search.saved]
    _ = import_sheet(cora, sheet_of_gifts(names.map(name => (name, 10))))

    // A page shows any run of white space as one space.
    shown = search.saved.words().list().join(" ")
    tab = cora.open_tab("/")
    for path in ["/donors", "/mailings/{draft(cora, :thanks, :letter)}", "/gifts?year=2026"] {
      tab.visit(path)
      tab.type(css("input[type=search]"), search.typed)
      expect tab.texts(css("tbody a")) == [shown]
    }

    tab.click("Record a gift")
    tab.type("From", search.typed)
    expect tab.texts(css("[role=option]")) == [shown]
  })
}

test "a gift is found by a purpose that has an invisible character" {
  play(() => {
    (cora, _, ruth) = ruth_millers_book()
    give(cora, ruth, "2027-01-01", 5, "Winter\u{200c}coats")
    give(cora, ruth, "2027-01-02", 7, "Roof")
    tab = cora.open_tab("/gifts")
    tab.type(css("input[type=search]"), "Winter\u{200c}coats")
    expect tab.count(css(".row-link")) == 1
  })
}

test "no search finds a donor by a former name" {
  play(() => {
    cora = coordinator()
    rename(cora, add_donor(cora, "Ruth Cole"), "Ruth Diaz")
    tab = cora.open_tab("/donors")
    expect tab.texts(css("tbody a")) == ["Ruth Diaz"]
    tab.type(css("input[type=search]"), "Cole")
    expect tab.texts(css("tbody a")) == []

    tab.visit("/gifts")
    tab.click("Record a gift")
    tab.type("From", "Ruth Cole")
    expect tab.texts(css("[role=option]")) == [] and says(tab, "Nobody has that name.")
  })
}

// When two names are one donor's. screens/twins.tests has the pairs that an older book may hold,
// and screens/searching.tests has the searches.
import calls { Edit }
import tasks
import test_tabs { css }
import unicode
import server/scenarios { TestClient }
import ../share/donor_names { are_spaced_alike, name_key }
import ../share/volunteers { nobody }
import ./account { coordinator }
import ./books { ruth_millers_book, small_charity }
import ./contacts { tell, thank }
import ./donor { Details }
import ./donors { add_donor, names, rename, summary_of }
import ./gift_import {
  call_to_save, choose, import_sheet, Preview, sheet_of_gifts, sheet_with_details,
}
import ./gifts { give }
import ./main { play }
import ./requests { ask }
import ./screens/reading { rows, says }
import ./spellings { marks, pasted, Person, spell, Spelling }

with scenarios, test_tabs

// ## Comparing two names

// These are all of Unicode's White_Space characters.
const white_space = "\t\n\u{b}\u{c}\r \u{85}\u{a0}\u{1680}\u{2000}\u{2001}\u{2002}\u{2003}\u{2004}"
  + "\u{2005}\u{2006}\u{2007}\u{2008}\u{2009}\u{200a}\u{2028}\u{2029}\u{202f}\u{205f}\u{3000}"

test "any run of white space is one space inside a name, and nothing at its ends" {
  for first in white_space.chars {
    expect name_key("Jo{first}Lee") == "jo lee"
    for second in white_space.chars {
      expect name_key("{first}Jo{first}{second}Lee{second}") == "jo lee"
    }
  }
}

// These are the ranges of Unicode's Default_Ignorable_Code_Point.
const ignorable: List<(Int, Int)> = [
  (0xad, 0xad), (0x34f, 0x34f), (0x61c, 0x61c), (0x115f, 0x1160), (0x17b4, 0x17b5),
  (0x180b, 0x180f), (0x200b, 0x200f), (0x202a, 0x202e), (0x2060, 0x206f), (0x3164, 0x3164),
  (0xfe00, 0xfe0f), (0xfeff, 0xfeff), (0xffa0, 0xffa0), (0xfff0, 0xfff8), (0x1bca0, 0x1bca3),
  (0x1d173, 0x1d17a), (0xe0000, 0xe0fff),
]

test "no default-ignorable character counts, wherever it is in a name" {
  name = " Jose\u{301}  Li "
  for (first, last) in ignorable {
    for code in first..=last {
      hidden = Char.of(code) else panic("each of them is a character")
      for (at, _) in unicode.char_indices(name) {
        written = "{name[..at]}{hidden}{name[at..]}"
        expect name_key(written) == "josé li" and are_spaced_alike(written, name)
      }
    }
  }
}

test "a mark is the same as each of its own styles, and as no other character" {
  set_time_limit(2m)
  styles = each(0..marks.size)
  for first in marks[styles].chars {
    for second in marks[styles].chars { expect are_spaced_alike("O{first}Lee", "O{second}Lee") }
  }

  key = name_key("O{marks[styles].first_bytes(1)}Lee")
  for code in 0..=0xffff {
    char = Char.of(code) else continue
    expect (name_key("O{char}Lee") == key) == marks[styles].contains("{char}")
  }
}

test "an apostrophe that comes from ignoring case is the same mark" {
  expect name_key("\u{149}") == name_key(each("ʼN", "'n"))
}

// ## Adding, renaming and importing

test "nobody is in the book twice" {
  play(() => {
    (cora, _, _) = small_charity()
    expect add_donor(cora, " ruth ") fails e and e.message.contains("in the book already")
    (sam, was) = (add_donor(cora, "sam"), Details { name: "sam" })
    expect cora.send(Server.donors.change(sam, Edit.of(was, Details { name: "Ruth" }))) fails e
      and e.message.contains("in the book already")
    _ = cora.send(Server.donors.change(sam, Edit.of(was, Details { name: "Sam" })))
    expect names(cora) == ["Ruth", "Sam"]
  })
}

test "a name that's spaced differently is taken, except for its own donor" {
  play(() => {
    (cora, _, ruth) = ruth_millers_book()
    sam = add_donor(cora, "Sam Lee")
    for name in ["ruth   miller", "Ruth\u{a0}Miller", "Ruth\tMiller", "Ruth  Miller"] {
      expect add_donor(cora, name) fails e and e.message.contains("in the book already")
      expect rename(cora, sam, name) fails e and e.message.contains("in the book already")
    }

    rename(cora, ruth, "RUTH  MILLER")
    expect names(cora) == ["RUTH  MILLER", "Sam Lee"]
  })
}

test "a name with other quotes is taken, except for its own donor" {
  play(() => {
    cora = coordinator()
    (jo, al) = (add_donor(cora, "Jo Lee"), add_donor(cora, `Al "Bud" Ray`))
    expect rename(cora, jo, "Al “Bud” Ray") fails e and e.message.contains("in the book already")
    rename(cora, al, "Al “Bud” Ray")
    expect names(cora) == ["Jo Lee", "Al “Bud” Ray"]
  })
}

test "a name with an invisible character is taken, and its row goes to the donor who has it" {
  play(() => {
    cora = ruth_millers_book().0
    for at, name in pasted {
      expect add_donor(cora, name) fails e and e.message.contains("in the book already")
      sheet = "Donor,Date,Amount\n{name},2026-06-01,100\n{name},2026-07-0{at + 1},5"
      expect import_sheet(cora, sheet)
        == Preview { gift_count: 1, total: 5, skipped_count: 1, new_donors: [], filled_count: 0 }
    }

    _ = add_donor(cora, "Ruth\u{200b}Miller")
    expect names(cora) == ["Ruth Miller", "Ruth\u{200b}Miller"]
  })
}

test "a sheet's own rows are matched with each other, but a missing space makes another donor" {
  play(() => {
    cora = ruth_millers_book().0
    sheet = """
      Donor,Date,Amount
      Jo Ann Lee,2026-03-01,10
      JO  ANN LEE,2026-04-01,20
      Joann Lee,2026-05-01,40
      """
    expect import_sheet(cora, sheet) == Preview {
      gift_count: 3,
      total: 70,
      skipped_count: 0,
      new_donors: ["Jo Ann Lee", "Joann Lee"],
      filled_count: 0,
    }

    expect import_sheet(cora, sheet.replace(" ", "\u{a0}"))
      == Preview { gift_count: 0, total: 0, skipped_count: 3, new_donors: [], filled_count: 0 }
    expect rows(cora.open_tab("/overview"), "#owed")
      == ["Joann Lee | Say thanks | Unassigned | $40", "Jo Ann Lee | Say thanks | Unassigned | $30"]
  })
}

test "a gift that's imported with an extra space in the name blocks its donor's request" {
  play(() => {
    (cora, ann, ruth) = ruth_millers_book()
    home = ann.open_tab("/donors/{ruth}")
    home.click("Open a request for Ruth Miller")

    sheet = "Donor,Date,Amount\nRuth  Miller,2026-06-01,100\nRuth  Miller,2026-12-20,50"
    office = choose(cora, sheet)
    expect says(office, "This adds 1 gift, worth $50.")
    expect says(office, "1 row is in the book already") and not says(office, "new donor")
    office.click("Import these gifts")
    office.visit("/overview")
    expect names(cora) == ["Ruth Miller"]
    expect rows(office, "#owed") == ["Ruth Miller | Say thanks | Ann | $150"]
    expect office.texts(css(".legend dd")) == ["$150 100%", "$0 0%", "$0 0%"]

    home.click("Open the request")
    expect says(home, "so the request wasn't opened") and summary_of(ann, ruth).asked is none
  })
}

test "a gift that's imported with a curly apostrophe goes to its donor, and blocks a request" {
  play(() => {
    (cora, ann, pat) = small_charity()
    rename(cora, pat, "Pat O'Brien")
    give(cora, pat, "2026-11-01", 20)
    thank(ann, pat, "2026-11-05")
    tell(ann, pat, "2026-12-01")
    expect summary_of(ann, pat).step is :ask

    sheet = sheet_with_details(["Pat O’Brien,2026-11-01,20,,,", "PAT OʼBRIEN,2027-02-28,75,,,"])
    expect import_sheet(cora, sheet)
      == Preview { gift_count: 1, total: 75, skipped_count: 1, new_donors: [], filled_count: 0 }
    expect summary_of(ann, pat).step is :thank
    expect ask(ann, pat) fails e and e.message.starts_with("Pat O'Brien hasn't been thanked")

    expect add_donor(cora, "Pat O‘Brien") fails e and e.message.contains("in the book already")
    _ = add_donor(cora, "Pat OBrien")
    expect names(cora) == ["Pat O'Brien", "Pat OBrien"]
  })
}

test "of an add, a rename and an import that race for one name, just one gets it" {
  play(() => {
    cora = coordinator()
    (sam, sheet) = (add_donor(cora, "Sam"), sheet_of_gifts([("Jo\tLee", 5)]))
    saving = call_to_save(cora, sheet)
    renaming = Edit.of(Details { name: "Sam" }, Details { name: "Jo  Lee" })
    simulate(only: [], () => {
      replies = tasks.map_index(3, racer => match racer {
        0 => cora.post_call(Server.donors.add(Details { name: "Jo Lee" }, nobody))
        1 => cora.post_call(Server.donors.change(sam, renaming))
        else => cora.post_call(saving)
      })

      expect replies.count(reply => reply.status() < 300) == 1
    })
  })
}

// ## Generated spellings, renames and sheets, against a model

// A sheet is imported twice, with each row's name spelled in two ways.
data Row { person: Person, first: Spelling, again: Spelling }
type Rows = List<Row> where it.size <= 4
type Action = add(Person, Spelling) | rename(u8, Person, Spelling) | import_twice(Rows)
type Actions = List<Action> where 12 <= it.size <= 16  // Fewer seldom name a person twice.

// `gifts` has the name and the amount in each row that was imported for them.
data Known { person: Person, former: List<Person> = [], gifts: List<(Person, Int)> = [] }

// Returns the position of each donor whom a row for this person could mean.
fn candidates(model: [Known], person: Person) -> List<Int> {
  if model.find_where(it => it.person == person) is some(at) { return [at] }
  List.filled_by(model.size, at => at).filter(at => model[at].former.has(person))
}

fn expect_adds_nothing(cora: TestClient, rows: [(Text, Int)]) {
  expect import_sheet(cora, sheet_of_gifts(rows)) == Preview {
    gift_count: 0,
    total: 0,
    skipped_count: rows.size,
    new_donors: [],
    filled_count: 0,
  }
}

fn import_twice(cora: TestClient, edit model: List<Known>, rows: [Row], amount: Int) {
  sheet = sheet_of_gifts(rows.map(row => (spell(row.person, row.first), amount)))
  if rows.any(row => candidates(model, row.person).size > 1) {
    expect import_sheet(cora, sheet) fails e and e.message.contains("used to have")
    return
  }

  _ = import_sheet(cora, sheet)
  expect_adds_nothing(cora, rows.map(row => (spell(row.person, row.again), amount)))
  for row in rows {
    match candidates(model, row.person).first() {
      some(at) => model[at].gifts.push((row.person, amount))
      none => model.push(Known { person: row.person, gifts: [(row.person, amount)] })
    }
  }
}

fn is_taken(attempt: fn() fails calls.CallError) -> Bool {
  attempt() catch refusal {
    expect refusal.message.contains("in the book already")
    return true
  }

  false
}

test "each person is one donor with all of their gifts, however their name is written or changed" (
  actions: Actions,
) {
  play(() => {
    cora = coordinator()
    var model = List<Known>()
    for turn, action in actions {
      match action {
        :add(person, how) => {
          is_known = model.any(it => it.person == person)
          expect is_taken(() => { _ = add_donor(cora, spell(person, how)) }) == is_known
          if not is_known { model.push(Known { person }) }
        }
        :rename(choice, person, how) => {
          if model.is_empty() { continue }
          at = Int(choice) % model.size
          id = copy cora.send(Server.donors.list())[at].id
          is_another = model[at].person != person and model.any(it => it.person == person)
          expect is_taken(() => rename(cora, id, spell(person, how))) == is_another
          if not is_another {
            model[at].former.push(model[at].person)
            model[at].person = person
          }

          // Their old rows add nothing, unless someone else has or had that name.
          theirs_alone = model[at].gifts.filter(((named, _)) => {
            model.count(it => it.person == named or it.former.has(named)) == 1
          })

          expect_adds_nothing(cora, theirs_alone.map(row => (spell(row.0, how), row.1)))
        }

        // The amount is one that no earlier sheet had.
        :import_twice(rows) => import_twice(cora, edit model, rows, turn + 1)
      }

      expect cora.send(Server.donors.list()).map(it => it.gifts_recorded)
        == model.map(it => it.gifts.size)
    }
  })
}

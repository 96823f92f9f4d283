import calls { Edit, Seen }
import tasks
import server/scenarios
import ./account { coordinator }
import ./donor { Details }
import ./donors { add_donor, rename }
import ./gift_import { import_sheet, Preview }
import ./main { play }
import ./state { nobody }

// These are all of Unicode's White_Space characters.
const white_space = "\t\n\u{b}\u{c}\r \u{85}\u{a0}\u{1680}\u{2000}\u{2001}\u{2002}\u{2003}\u{2004}"
  + "\u{2005}\u{2006}\u{2007}\u{2008}\u{2009}\u{200a}\u{2028}\u{2029}\u{202f}\u{205f}\u{3000}"

test "any run of white space is one space inside a name, and nothing at its ends" {
  for first in white_space.chars {
    expect name_key("Jo{first}Lee") == "jo lee"
    for second in white_space.chars {
      expect name_key("{first}Jo{first}{second}Lee{second}") == "jo lee"
    }
  }
}

// The model knows who each spelling means, so it never compares names.
table Person | spelled: Str {
  jo_ann     | "Jo Ann Lee"
  joann      | "Joann Lee"
  accented   | "José Díaz"
  plain      | "Jose Díaz"
}

table Gap    | text: Str {
  space      | " "
  spaces     | "   "
  tab        | "\t"
  line_break | "\r\n"
  no_break   | "\u{a0}"
  mixed      | " \u{202f}\n\u{3000}"
}

data Spelling { is_upper: Bool, inside: Gap, around: Gap? }

fn spell(person: Person, how: Spelling) -> Text {
  around = how.around?.text else ""
  name = "{around}{person.spelled.replace(" ", how.inside.text)}{around}"
  if how.is_upper { unicode.upper(name) } else { name }
}

// A sheet is imported twice, with each row's name spelled in two ways.
data Row { person: Person, first: Spelling, again: Spelling }
type Rows = List<Row> where it.size <= 4
type Action = add(Person, Spelling) | rename(u8, Person, Spelling) | import_twice(Rows)
type Actions = List<Action> where 12 <= it.size <= 16  // Fewer seldom name a person twice.
data Known { person: Person, gift_count: Int = 0 }

fn sheet_of(names: [Text], amount: Int) -> Text {
  "Donor,Date,Amount\n" + names.map(name => "\"{name}\",2026-06-01,{amount}\n").join("")
}

fn is_taken(attempt: fn() fails calls.CallError) -> Bool {
  attempt() catch refusal {
    expect refusal.message.contains("in the book already")
    return true
  }

  false
}

test "each person is one donor with all of their gifts, however their name is written" (
  actions: Actions,
) with scenarios {
  play(() => {
    cora = coordinator()
    var model = List<Known>()
    for turn, action in actions {
      match action {
        :add(person, how) => {
          is_known = model.any(it => it.person == person)
          expect is_taken(() => { _ = add_donor(cora, spell(person, how)) }) == is_known
          if not is_known { model.push(Known { person }) }
        }
        :rename(choice, person, how) => {
          if model.is_empty() { continue }
          at = Int(choice) % model.size
          id = copy cora.send(Server.donors.list())[at].id
          is_another = model[at].person != person and model.any(it => it.person == person)
          expect is_taken(() => rename(cora, id, spell(person, how))) == is_another
          if not is_another { model[at].person = person }
        }
        :import_twice(rows) => {
          amount = turn + 1  // so that no earlier sheet had these gifts
          _ = import_sheet(cora, sheet_of(rows.map(row => spell(row.person, row.first)), amount))
          expect import_sheet(cora, sheet_of(rows.map(row => spell(row.person, row.again)), amount))
            == Preview { gift_count: 0, total: 0, skipped_count: rows.size, new_donors: [] }
          for row in rows {
            match model.find_where(it => it.person == row.person) {
              some(at) => model[at].gift_count += 1
              none => model.push(Known { person: row.person, gift_count: 1 })
            }
          }
        }
      }

      expect cora.send(Server.donors.list()).map(it => it.gifts_recorded)
        == model.map(it => it.gift_count)
    }
  })
}

test "of an add, a rename and an import that race for one name, just one gets it" with scenarios {
  play(() => {
    cora = coordinator()
    (sam, sheet) = (add_donor(cora, "Sam"), sheet_of(["Jo\tLee"], 5))
    seen = Seen.of(cora.send(Server.gift_import.preview(sheet)))
    renaming = Edit.of(Details { name: "Sam" }, Details { name: "Jo  Lee" })
    simulate(only: [], () => {
      replies = tasks.map_index(3, racer => match racer {
        0 => cora.post_call(Server.donors.add(Details { name: "Jo Lee" }, nobody))
        1 => cora.post_call(Server.donors.change(sam, renaming))
        else => cora.post_call(Server.gift_import.save(sheet, seen))
      })

      expect replies.count(reply => reply.status() < 300) == 1
    })
  })
}

// The From field of "Record a gift", which offers at most 50 donors.
import test_tabs { BrowserTab, css, role }
import server/scenarios
import ../account { coordinator }
import ../gift_import { import_sheet, sheet_of_gifts }
import ../main { play }
import ../spellings { Person, spell, Spelling }
import ./reading { rows, says }

with scenarios, test_tabs

const more = "More donors match than the 50 shown. Type more of the name."

fn gift_form_with(names: [Text]) -> BrowserTab {
  cora = coordinator()
  _ = import_sheet(cora, sheet_of_gifts(names.map(name => (name, 5))))
  tab = cora.open_tab("/gifts")
  tab.click("Record a gift")
  tab
}

fn offered(tab: BrowserTab, typed: Str) -> List<Text> {
  tab.type("From", typed)
  tab.texts(css("[role=option]"))
}

test "a donor whose whole name is typed comes first, and the form says if more match" {
  play(() => {
    colleens = List.filled_by(50, n => "Colleen {n}").sorted()
    tab = gift_form_with(colleens + ["Lee"])
    expect offered(tab, "Colleen") == colleens and not says(tab, more)
    expect offered(tab, "lee") == ["Lee"] + colleens[..49] and says(tab, more)

    tab.click(role(:option, "Lee"))
    tab.type("Amount in USD", "5")
    tab.click("Record the gift")
    expect rows(tab) == ["Lee | Mar 1, 2027 | $5"]
  })
}

type Crowd = Int where 47 <= it <= 51

test "however a whole name is typed, and however many others match, its donor comes first" (
  person: Person,
  how: Spelling,
  crowd: Crowd,
) {
  set_time_limit(2m)
  play(() => {
    name = Text(person.spelled)
    var others = List.filled_by(crowd, n => "A{n} {name}")

    // A search ignores accents, so it finds both Josés, though they're two names.
    if person is :accented { others.push(Person.plain.spelled) }
    if person is :plain { others.push(Person.accented.spelled) }

    tab = gift_form_with(others + [name, "Sam"])

    // The field can't hold a line break. A browser pastes one as a space, but `type` drops it.
    typed = spell(person, how).replace("\r", " ").replace("\n", " ")
    expect offered(tab, typed) == [name] + others.sorted()[..min(49, others.size)]
    expect says(tab, more) == (others.size >= 50)
  })
}

test "a whole name is offered even where a search wouldn't find it" {
  play(() => {
    (saved, typed) = each(("\u{d55c}", "\u{1112}\u{1161}\u{11ab}"), ("Ɫee", "ɫee"))
    expect offered(gift_form_with([saved, "Sam"]), typed) == [saved]
  })
}

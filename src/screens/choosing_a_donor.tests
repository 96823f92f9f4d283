// The From field of "Record a gift", which offers at most 50 donors.
import test_tabs { BrowserTab, css, role }
import server/scenarios
import ../account { coordinator }
import ../gift_import { import_sheet }
import ../main { play }
import ./reading { rows, says }

with scenarios, test_tabs

const more = "More donors match than the 50 shown. Type more of the name."

fn gift_form_with(names: [Text]) -> BrowserTab {
  cora = coordinator()
  _ = import_sheet(cora, "Donor,Date,Amount\n" + names.map(it => "{it},2026-06-01,5\n").join(""))
  tab = cora.open_tab("/gifts")
  tab.click("Record a gift")
  tab
}

fn offered(tab: BrowserTab, typed: Str) -> List<Text> {
  tab.type("From", typed)
  tab.texts(css("[role=option]"))
}

test "a donor whose whole name is typed comes first, and the form says if more match" {
  play(() => {
    colleens = List.filled_by(50, n => "Colleen {n}").sorted()
    tab = gift_form_with(colleens + ["Lee"])
    expect offered(tab, "Colleen") == colleens and not says(tab, more)
    expect offered(tab, "lee") == ["Lee"] + colleens[..49] and says(tab, more)

    tab.click(role(:option, "Lee"))
    tab.type("Amount in USD", "5")
    tab.click("Record the gift")
    expect rows(tab) == ["Lee | Mar 1, 2027 | $5"]
  })
}

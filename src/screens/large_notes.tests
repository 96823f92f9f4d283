// Nothing that a volunteer saves makes a coordinator's screens ask for more memory, which a request
// has only so much of. slow/large_notes.py has a book that's as large as that limit.
import calls { Edit, Seen }
import sim
import test_tabs { BrowserTab }
import server/scenarios { becomes_true, TestClient, wait }
import ../account { coordinator, UserName }
import ../books { small_charity }
import ../contacts { Contact, thank }
import ../donors { add_donor }
import ../gift_import { import_sheet }
import ../gifts { give }
import ../giving
import ../history { date }
import ../mailing_entries
import ../mailing_lists
import ../mailings { draft }
import ../main { play }
import ../people { invited }

with scenarios, test_tabs

const longest_note = "🌻".repeat(1_000)
const note_count = 50

fn write_notes(ann: TestClient, id: Str) {
  contact = Contact { channel: :call, day: date("2026-07-01"), note: longest_note }
  for _ in 0..note_count {
    _ = ann.send(Server.contacts.log(id, Seen.of(1), :thanks, contact))
  }
}

type Errand =
  | team
  | list
  | overview
  | ledger
  | download
  | add
  | preview
  | import
  | draw_up
  | forecast

// Returns how many bytes the errand asks for, with the client's and the simulation's own.
fn cost_of(errand: Errand, cora: TestClient, newcomer: Str) -> Int {
  sheet = "Donor,Date,Amount\n{newcomer},2026-06-01,5"
  id = if errand is :forecast { draft(cora, :update, :letter) } else { "" }
  cost = sim.bytes_allocated(() => match errand {
    :team => cora.open_tab("/people").close()
    :list => _ = cora.send(Server.donors.list())
    :overview => _ = cora.send(Server.giving.overview(:last_year))
    :ledger => _ = cora.send(Server.gifts.ledger(2026))
    :download => _ = cora.send(Server.gifts.sheet(2026))
    :add => _ = add_donor(cora, newcomer)
    :preview => _ = cora.send(Server.gift_import.preview(sheet))
    :import => _ = import_sheet(cora, sheet)
    :draw_up => _ = cora.send(Server.mailing_lists.detail(draft(cora, :update, :letter)))
    :forecast => _ = cora.send(Server.mailing_entries.forecast(id, date("2027-03-01")))
  })

  for it in cora.send(Server.mailing_lists.all()) { cora.send(Server.mailings.discard(it.id)) }
  cost
}

test "no errand of a coordinator's on the whole book copies a volunteer's notes" {
  set_time_limit(2m)
  play(() => {
    (cora, (ann, ann_id)) = (coordinator(), invited("Ann"))
    ruth = add_donor(cora, "Ruth", ann_id)
    give(cora, ruth, "2026-06-01")
    thank(ann, ruth, "2026-06-02")
    before = Errand.all.map(errand => cost_of(errand, cora, "Al {errand.name}"))
    write_notes(ann, ruth)
    after = Errand.all.map(errand => cost_of(errand, cora, "Bo {errand.name}"))
    copying = Errand.all.filter(errand => {
      after[Int(errand)] - before[Int(errand)] >= note_count * longest_note.size / 2
    })

    expect copying == []
  })
}

fn disable_ann(tab: BrowserTab) {
  tab.click("Change Ann@example.com")
  tab.click("Disable their account")
  tab.click("Disable")
}

// Her name is the one thing of hers that Team shows.
test "Team can disable a volunteer, whatever she calls herself" (name: UserName) {
  set_time_limit(3m)
  play(() => {
    (cora, (ann, _)) = (coordinator(), invited("Ann"))
    _ = ann.send(Server.account.rename(Edit.of("Ann", name)))
    disable_ann(cora.open_tab("/people"))
    expect ann.send(Server.account.me()) fails e and e.kind is :signed_out
  })
}

test "she's disabled, though she goes on saving between the coordinator's presses" {
  play(() => {
    (cora, ann, ruth) = small_charity()
    tab = cora.open_tab("/people")
    var name = "Ann"
    for label in ["Change Ann@example.com", "Disable their account", "Disable"] {
      _ = ann.send(Server.account.rename(Edit.of(name, "{name}e")))
      name.add("e")
      thank(ann, ruth, "2026-06-02")
      wait(5s)
      tab.click(label)
    }

    expect ann.send(Server.account.me()) fails e and e.kind is :signed_out
  })
}

// A server whose memory is full may refuse a long list, and the first screen has one.
test "a coordinator can get to Team from a screen that has failed" {
  play(() => {
    (cora, (ann, _)) = (coordinator(), invited("Ann"))
    is_cora = each(true, false)
    tab = (if is_cora { cora } else { copy ann }).open_tab("/account")
    tab.set_network(:lost_request(1_000), only: "donors/list")
    tab.click("Next steps")
    expect becomes_true(1m, () => tab.is_visible("Back to the book"))
    expect tab.is_visible("Go to Team") == is_cora
    if not is_cora { return }

    tab.click("Go to Team")
    disable_ann(tab)
    expect ann.send(Server.account.me()) fails e and e.kind is :signed_out
  })
}

// A volunteer can't undo what holds a request back.
import calls { Edit, Seen }
import tasks
import test_tabs { BrowserTab, css }
import server/scenarios { TestClient, becomes_true, wait }
import ../books { answered_late, ready_to_ask }
import ../donor { Wishes }
import ../donors { edit_details, summary_of }
import ../history { date }
import ../main { play }
import ../requests { ask }
import ../standing { Step }
import ../timeline { line_of, strike_out }
import ./reading { says }

with scenarios, test_tabs

fn is_left_to_a_coordinator(attempt: fn() fails calls.CallError) -> Bool {
  attempt() catch refusal {
    return refusal.kind is :forbidden and refusal.message.contains("Ask a coordinator")
  }

  false
}

// Returns the headline of each entry that has a menu to strike it out.
fn strikes_offered(tab: BrowserTab) -> List<Text> {
  tab.texts(css(".history li:has(button) .entry strong"))
}

const contacts: List<Text> = ["Heard an update by phone", "Thanked by phone"]

test "after a no, only a coordinator strikes out the request or the answer" {
  play(() => {
    (cora, ann, ruth) = answered_late(:declined)
    expect is_left_to_a_coordinator(() => strike_out(ann, ruth, 3))
    expect is_left_to_a_coordinator(() => strike_out(ann, ruth, 4))
    expect strikes_offered(ann.open_tab("/donors/{ruth}")) == contacts

    strike_out(cora, ruth, 3)
    expect summary_of(ann, ruth).welcome_day == date("2027-08-29")
    strike_out(cora, ruth, 4)
    expect summary_of(ann, ruth).step is :ask
  })
}

test "a volunteer strikes out their open request only on the day that they opened it" {
  play(() => {
    (cora, ann, ruth) = ready_to_ask()
    ask(ann, ruth)
    tab = ann.open_tab("/donors/{ruth}")
    tab.click("Change: Was asked for $100, Mar 1, 2027")
    tab.click("Strike out")
    tab.click("Strike it out")
    expect tab.texts(css(".next-step h2")) == ["Ready to ask"]

    ask(ann, ruth)
    wait(14h)
    expect strikes_offered(tab) == ["Was asked for $100"] + contacts

    // The screen stays open past midnight, and nobody saves anything.
    wait(1h)
    expect becomes_true(5s, () => strikes_offered(tab) == contacts)
    expect is_left_to_a_coordinator(() => strike_out(ann, ruth, 4))
    strike_out(cora, ruth, 4)
    expect summary_of(ann, ruth).step is :ask
  })
}

test "of a volunteer's strike and an answer that race for one request, just one is saved" {
  play(() => {
    (cora, ann, ruth) = ready_to_ask()
    ask(ann, ruth)
    striking = Server.timeline.strike(ruth, Seen.of(line_of(ann, ruth, 3)))
    racers = [
      (copy ann, striking),
      (cora, Server.requests.close(ruth, date("2027-03-01"), :declined, "")),
    ]
    simulate(only: [], () => {
      saved = tasks.map_index(2, i => racers[i].0.post_call(racers[i].1).status() < 300)
      expect saved[0] != saved[1]
      expect summary_of(ann, ruth).step == if saved[0] { Step.ask } else { :wait }
    })
  })
}

fn wish(client: TestClient, id: Str, not_before: Str?, never_ask: Bool = false) {
  wishes = Wishes { never_ask, not_before: not_before.map(day => date(day)) }
  edit_details(client, id, it => { it.wishes = wishes })
}

test "a volunteer sets a wish or puts its day off, and only a coordinator takes it back" {
  play(() => {
    (cora, ann, ruth) = ready_to_ask()
    wish(ann, ruth, "2027-06-01")
    wish(ann, ruth, "2027-07-01")
    expect is_left_to_a_coordinator(() => wish(ann, ruth, "2027-06-15"))
    expect is_left_to_a_coordinator(() => wish(ann, ruth, none))
    wish(ann, ruth, "2027-07-01", never_ask: true)
    expect is_left_to_a_coordinator(() => wish(ann, ruth, none, never_ask: true))

    tab = ann.open_tab("/donors/{ruth}")
    tab.click("Edit details")
    tab.type("Phone", "555 0101")
    tab.click("They never want to be asked for money")
    tab.click("Save")
    expect says(tab, "Ask a coordinator") and summary_of(ann, ruth).phone == ""
    tab.click("They never want to be asked for money")
    tab.click("Save")
    expect summary_of(ann, ruth).phone == "555 0101" and summary_of(ann, ruth).step is :never_ask

    wish(cora, ruth, none)
    expect summary_of(ann, ruth).step is :ask
  })
}

test "a volunteer may clear a day once it has come" {
  play(() => {
    (_, ann, ruth) = ready_to_ask()
    for day in ["2026-12-31", "2027-03-01"] {
      wish(ann, ruth, day)
      wish(ann, ruth, none)
    }

    wish(ann, ruth, "2027-03-02")
    expect is_left_to_a_coordinator(() => wish(ann, ruth, none))
  })
}

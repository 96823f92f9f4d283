// What a donor's screen has to get right, whatever has happened to them.
import calls { Seen }
import test_tabs { BrowserTab, css }
import server/scenarios { TestClient }
import ../books { ready_to_ask, small_charity }
import ../contacts { tell, thank }
import ../donor { Wishes }
import ../donors { edit_details, summary_of }
import ../gifts { give }
import ../history { Amount, date, Money }
import ../main { play }
import ../requests { ask, Request }
import ../standing { Step }
import ../timeline { strike_out }
import ./reading { says }

with scenarios, test_tabs

// The first is before Ruth's gift, and the last is today.
table Day  | text: Str    | shown: Str {
  long_ago | "2026-01-01" | "Jan 1, 2026"
  lately   | "2027-02-01" | "Feb 1, 2027"
  today    | "2027-03-01" | "Mar 1, 2027"
}

// A strike counts its entry from the newest.
type Twist = gift(Day) | thanks(Day) | update(Day) | strike(u8) | never_ask
type Twists = List<Twist> where 1 <= it.size <= 3
data Story { was_asked: Bool, twists: Twists, is_coordinator: Bool }

// Returns the user who is to look at Ruth once the story is over, and her id.
fn act_out(story: Story) -> (TestClient, Text) {
  (cora, ann, ruth) = ready_to_ask()
  if story.was_asked { ask(ann, ruth) }
  for twist in story.twists {
    shown = cora.send(Server.timeline.profile(ruth))
    match twist {
      :gift(day) => give(cora, ruth, day.text)
      :thanks(day) => thank(ann, ruth, day.text)
      :update(day) => tell(ann, ruth, day.text)
      :strike(choice) => {
        line = shown.lines[Int(choice) % shown.lines.size]
        if line.may_strike { strike_out(cora, ruth, line.position) }
      }
      :never_ask => edit_details(ann, ruth, it => { it.wishes = Wishes { never_ask: true } })
    }
  }

  (if story.is_coordinator { cora } else { ann }, ruth)
}

// Returns what can be logged, by the next step's button or from the menu.
fn offers(tab: BrowserTab) -> List<Text> {
  has_request = tab.is_visible("Open a request for Ruth")
  has_answer = tab.is_visible("Log an answer for Ruth")
  tab.click("Log a contact")
  [
    ("thanks", tab.is_visible("A thank-you")),
    ("update", tab.is_visible("An update")),
    ("request", has_request),
    ("answer", has_answer or tab.is_visible("An answer")),
  ]
    .filter(it => it.1)
    .map(it => Text(it.0))
}

test "the screen offers to log just what the server would take" (story: Story) {
  play(() => {
    (user, ruth) = act_out(story)
    (offered, shown) = (offers(user.open_tab("/donors/{ruth}")), summary_of(user, ruth))
    asking =
      Server.requests.open(ruth, Seen.of(shown.gifts_recorded), Request { amount: none, note: "" })

    answering = Server.requests.close(ruth, date(Day.today.text), :declined, "")
    var taken: List<Text> = ["thanks", "update"]
    if user.post_call(asking).status() < 300 {
      taken.push("request")
    } else if user.post_call(answering).status() < 300 {
      taken.push("answer")
    }

    expect offered == taken
  })
}

data Deed { is_gift: Bool, day: Day, is_struck: Bool }
type Deeds = List<Deed> where 4 <= it.size <= 12

test "a thank-you's form lists just the gifts that no thank-you has followed" (deeds: Deeds) {
  play(() => {
    (cora, ann, ruth) = small_charity()
    var owed = List<(Day, Int)>()  // A gift's amount is its place in the history.
    for at, Deed { is_gift, day, is_struck } in deeds {
      amount = Amount.of(Money.units(100 * (at + 1))) else panic("there are only a few")
      if is_gift { give(cora, ruth, day.text, amount) } else { thank(ann, ruth, day.text) }
      if is_struck {
        strike_out(cora, ruth, at)
      } else if is_gift {
        owed.push((day, at + 1))
      } else {
        owed.retain(it => Int(it.0) > Int(day))
      }
    }

    tab = ann.open_tab("/donors/{ruth}")
    tab.click("Log a contact")
    tab.click("A thank-you")
    owed.sort_by(it => (-Int(it.0), -it.1))
    expect tab.texts(css("form li"))
      == owed[..min(5, owed.size)].map(it => "${it.1} on {it.0.shown}")
    expect tab.has_text(css("form"), "And {owed.size - 5} more") == (owed.size > 5)
  })
}

fn story_that_leads_to(step: Step) -> Story {
  twists: Twists = match step {
    :thank => [:gift(:lately)]
    :update => [:strike(0)]
    :ask | :await_answer => [:thanks(:today)]
    :wait => [:strike(0), :update(:today)]
    :never_ask => [:never_ask]
    :await_gift => [:strike(2)]
  }

  Story { was_asked: step is :await_answer, twists, is_coordinator: false }
}

test "at every step, whoever logs a contact is warned just if the history says it doesn't count" {
  set_time_limit(2m)
  step = each(Step.all)
  play(() => {
    (ann, ruth) = act_out(story_that_leads_to(step))
    expect summary_of(ann, ruth).step == step
    tab = ann.open_tab("/donors/{ruth}")
    tab.click("Log a contact")
    tab.click(each("A thank-you", "An update"))
    tab.type("When", each(Day.long_ago, Day.today).text)
    tab.type(css("textarea"), "It mended the roof.")
    tab.click("Save")

    logged = ann.send(Server.timeline.profile(ruth)).lines.max_by(line => line.position)
    expect logged?.is_out_of_turn == says(tab, "Saved, but")
    expect logged?.is_out_of_turn != says(tab, "is logged.")
  })
}

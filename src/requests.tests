import calls { ExportCall }
import tasks
import server/scenarios { TestClient, anonymous, kill, start, wait }
import ./books { ready_to_ask, small_charity }
import ./charity { change_settings, Settings }
import ./contacts { tell, thank }
import ./donor { Wishes }
import ./donors { assign_to, edit_details, summary_of }
import ./gifts { give }
import ./history { date }
import ./main { play }
import ./people { invited }
import ./timeline { strike_out }

with scenarios

fn asking(id: Str, gifts_seen: Int = 1) -> ExportCall<()> {
  Server.requests.open(id, Seen.of(gifts_seen), Request {
    amount: 100,
    note: "For the spring appeal",
  })
}

pub fn ask(client: TestClient, id: Str) {
  client.send(asking(id, summary_of(client, id).gifts_recorded))
}

fn refusal(client: TestClient, id: Str) -> Text {
  ask(client, id) catch e { return e.message }
  "none"
}

test "a request is refused, with the reason, at each step but its own" {
  play(() => {
    (cora, ann, ruth) = small_charity()
    expect refusal(ann, ruth) == "Ruth hasn't given yet, so there's nothing to follow up."
    give(cora, ruth, "2027-02-01")
    expect refusal(ann, ruth) == "Ruth hasn't been thanked for their latest gift yet."
    thank(ann, ruth, "2027-02-02")
    expect refusal(ann, ruth) == "Ruth hasn't heard what their latest gift did yet."
    tell(ann, ruth, "2027-02-16")
    expect refusal(ann, ruth) == "It's too soon. Ruth can be asked from March 2, 2027."
    wait(15h)
    expect refusal(ann, ruth) == "none"
    expect refusal(ann, ruth) == "Ruth has been asked already, and hasn't answered."
    ann.send(Server.requests.close(ruth, date("2027-03-02"), :declined, ""))
    expect refusal(ann, ruth) == "It's too soon. Ruth can be asked from May 31, 2027."
  })
}

test "a second update with an earlier date brings the welcome day forward" {
  play(() => {
    (cora, ann, ruth) = small_charity()
    give(cora, ruth, "2026-11-01", 20)
    thank(ann, ruth, "2026-11-05")
    tell(ann, ruth, "2027-03-01")
    expect summary_of(ann, ruth).welcome_day == date("2027-03-15")
    tell(ann, ruth, "2026-12-01")
    expect summary_of(ann, ruth).welcome_day == date("2026-12-15")
    expect refusal(ann, ruth) == "none"
  })
}

test "a donor's wish not to be asked is kept" {
  play(() => {
    (cora, ann, ruth) = ready_to_ask()
    edit_details(cora, ruth, it => { it.wishes = Wishes { never_ask: true } })
    expect refusal(ann, ruth) == "Ruth doesn't want to be asked for money."
  })
}

test "only the volunteer who has the donor now can open a request" {
  play(() => {
    ((cora, ann, ruth), (bo, bo_id)) = (ready_to_ask(), invited("Bo"))
    expect anonymous().send(asking(ruth)) fails e and e.kind is :signed_out
    expect bo.send(asking(ruth)) fails e and e.kind is :not_found
    expect refusal(cora, ruth) == "Only the donor's own volunteer can open a request."

    assign_to(cora, [ruth], bo_id)
    expect ann.send(asking(ruth)) fails e and e.message.contains("may have been reassigned")
    bo.send(asking(ruth))
  })
}

test "a gift blocks a request from an old screen, even once it has been followed up" {
  play(() => {
    (cora, ann, ruth) = ready_to_ask()
    change_settings(cora, Settings { pacing: Pacing { after_update: 0 } })
    give(cora, ruth, each("2027-03-01", "2025-01-01"))
    expect ann.send(asking(ruth)) fails e and e.message.contains("A new gift has been recorded")
    thank(cora, ruth, "2027-03-01")
    tell(cora, ruth, "2027-03-01")
    expect ann.send(asking(ruth)) fails e and e.message.contains("A new gift has been recorded")
    ann.send(asking(ruth, gifts_seen: 2))
  })
}

test "striking out one gift doesn't hide another from an old screen" {
  play(() => {
    (cora, ann, ruth) = ready_to_ask()
    strike_out(cora, ruth, 0)
    give(cora, ruth, "2027-01-04")
    thank(cora, ruth, "2027-01-06")
    tell(cora, ruth, "2027-01-10")
    expect ann.send(asking(ruth)) fails e and e.message.contains("A new gift has been recorded")
    ask(ann, ruth)
  })
}

test "of several requests that are sent at once, just one opens" {
  play(() => {
    (_, ann, ruth) = ready_to_ask()
    simulate(only: [], () => {
      replies = tasks.map_index(3, _ => ann.post_call(asking(ruth)))
      expect replies.count(reply => reply.status() < 300) == 1
    })
  })
}

test "whichever of a gift and a request comes first, no request is left open after the gift" {
  play(() => {
    (cora, ann, ruth) = ready_to_ask()
    racers = [
      (copy ann, asking(ruth)),
      (cora, Server.gifts.record(ruth, 20, date("2027-03-01"), "")),
    ]
    simulate(only: [], () => {
      _ = tasks.map_index(2, i => racers[i].0.post_call(racers[i].1))
      expect summary_of(ann, ruth).step is :thank and summary_of(ann, ruth).asked is none
    })
  })
}

test "a request outlasts a restart, and is answered only once" {
  play(() => {
    (cora, ann, ruth) = ready_to_ask()
    ask(ann, ruth)
    kill()
    start([])
    closing = Server.requests.close(ruth, date("2027-03-01"), :no_reply, "")
    expect invited("Bo").0.send(closing) fails e and e.kind is :not_found
    cora.send(closing)
    expect ann.send(closing) fails e and e.message == "That request is no longer open."
  })
}

import server/scenarios { TestClient }
import ./books { ready_to_ask, small_charity }
import ./contacts { tell, thank }
import ./donors { assign_to, summary_of }
import ./gifts { give }
import ./main { play }
import ./people { invited }

with scenarios

pub fn line_of(client: TestClient, id: Str, position: Int) -> Line {
  lines = client.send(Server.timeline.profile(id)).lines
  lines.first_where(line => line.position == position) else panic("there's no such entry")
}

pub fn strike_out(client: TestClient, id: Str, position: Int) {
  client.send(Server.timeline.strike(id, Seen.of(line_of(client, id, position))))
}

// Corrects the amount of a gift that has no purpose.
pub fn correct(cora: TestClient, id: Str, position: Int, was: Amount, now: Amount) {
  typed = Edit.of(Correction { amount: was, note: "" }, Correction { amount: now, note: "" })
  _ = cora.send(Server.timeline.correct_gift(id, position, typed))
}

test "striking out a thank-you leaves the donor owed one again" {
  play(() => {
    (_, ann, ruth) = ready_to_ask()
    strike_out(ann, ruth, 1)
    expect summary_of(ann, ruth).step is :thank and line_of(ann, ruth, 1).struck_by == "Ann"
    expect strike_out(ann, ruth, 1) fails e and e.message.contains("struck out already")
  })
}

test "a volunteer strikes out only what they logged, which is just what they're offered" {
  play(() => {
    (cora, ann, ruth) = small_charity()
    give(cora, ruth, "2027-02-01")
    thank(cora, ruth, "2027-02-02")
    tell(ann, ruth, "2027-02-03")
    expect [0, 1, 2].map(at => line_of(ann, ruth, at).may_strike) == [false, false, true]
    for at in 0..2 {
      expect strike_out(ann, ruth, at) fails e and e.kind is :forbidden
    }

    for at in 0..3 { strike_out(cora, ruth, at) }
    cora.send(Server.donors.remove(ruth))
  })
}

test "someone who is no longer a coordinator can't strike out a gift that they recorded" {
  play(() => {
    ((cora, _, ruth), (bo, bo_id)) = (small_charity(), invited("Bo", :coordinator))
    assign_to(cora, [ruth], bo_id)
    give(bo, ruth, "2027-02-01")
    cora.send(Server.people.set_role(bo_id, :volunteer))
    expect not line_of(bo, ruth, 0).may_strike
    expect strike_out(bo, ruth, 0) fails e and e.kind is :forbidden
  })
}

test "another volunteer can neither read nor strike out an entry" {
  play(() => {
    ((_, ann, ruth), (bo, _)) = (ready_to_ask(), invited("Bo"))
    expect bo.send(Server.timeline.profile(ruth)) fails e and e.kind is :not_found
    striking = Server.timeline.strike(ruth, Seen.of(line_of(ann, ruth, 1)))
    expect bo.send(striking) fails e and e.kind is :not_found
  })
}

test "a coordinator corrects a gift, and its thanks stand" {
  play(() => {
    (cora, ann, ruth) = ready_to_ask()
    as_it_was = Seen.of(line_of(cora, ruth, 0))
    typed = Edit.of(Correction { amount: 50, note: "" }, Correction { amount: 500, note: "Roof" })
    expect ann.send(Server.timeline.correct_gift(ruth, 0, typed)) fails e and e.kind is :forbidden
    expect cora.send(Server.timeline.correct_gift(ruth, 1, typed)) fails e and e.kind is :invalid
    expect cora.send(Server.timeline.correct_gift(ruth, -1, typed)) fails e and e.kind is :not_found

    _ = cora.send(Server.timeline.correct_gift(ruth, 0, typed))
    shown = ann.send(Server.timeline.profile(ruth))
    expect shown.total_given == 500 and shown.summary.step is :ask
    expect cora.send(Server.timeline.strike(ruth, as_it_was)) fails e
      and e.code == "changed_elsewhere"
  })
}

test "the first amount stays on view through a second correction, until it's put back" {
  play(() => {
    (cora, ann, ruth) = ready_to_ask()
    amounts: List<Amount> = [50, 500, 5, 50]
    var shown = List<Amount?>()
    for at in 1..amounts.size {
      correct(cora, ruth, 0, amounts[at - 1], amounts[at])
      shown.push(line_of(ann, ruth, 0).first_amount)
    }

    expect shown == [some(50), some(50), none]
  })
}

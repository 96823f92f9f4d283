import server/scenarios { TestClient }
import ./books { small_charity }
import ./donors { summary_of }
import ./history { date }
import ./main { play }

with scenarios

pub fn give(cora: TestClient, id: Str, day: Str, amount: Amount = 50, note: Note = "") {
  cora.send(Server.gifts.record(id, amount, date(day), note))
}

test "a gift leaves its donor owed thanks, and only a coordinator records one" {
  play(() => {
    (cora, ann, ruth) = small_charity()
    expect give(ann, ruth, "2027-03-01") fails e and e.kind is :forbidden
    expect summary_of(ann, ruth).step is :await_gift
    give(cora, ruth, "2027-03-01", 12.50)
    give(cora, ruth, "2026-03-01", 99)
    expect summary_of(ann, ruth).step is :thank and summary_of(ann, ruth).latest_amount == 12.50
    expect cora.send(Server.donors.remove(ruth)) fails e and e.message.contains("has a history")
  })
}

test "a gift can't be dated tomorrow, or in a year that was mistyped" {
  play(() => {
    (cora, _, ruth) = small_charity()
    expect give(cora, ruth, "2027-03-02") fails e and e.message == "That day hasn't come yet."
    expect give(cora, ruth, "0026-03-02") fails e and e.message == "Check the year."
  })
}

test "a gift is saved once, even if the server crashes or its disk fails" {
  play(() => {
    (cora, _, ruth) = small_charity()
    same_call = cora.with_header("idempotency-key", "first-gift")
    recording = Server.gifts.record(ruth, 50, date("2027-02-01"), "")
    _ = simulate(() => same_call.post_call(recording))
    same_call.send(recording)
    expect summary_of(cora, ruth).gifts_recorded == 1
  })
}

import server/scenarios { TestClient }
import ./books { small_charity }
import ./donors { summary_of }
import ./gifts { give }
import ./history { date }
import ./main { play }
import ./people { invited }

with scenarios

pub fn thank(client: TestClient, id: Str, day: Str) { contact(client, id, :thanks, day, "") }

pub fn tell(client: TestClient, id: Str, day: Str, note: Note = "It fed ten families.") {
  contact(client, id, :update, day, note)
}

fn contact(client: TestClient, id: Str, reason: Reason, day: Str, note: Note) {
  seen = Seen.of(summary_of(client, id).gifts_recorded)
  _ = client.send(Server.contacts.log(id, seen, reason, Contact {
    channel: :call,
    day: date(day),
    note,
  }))
}

const phone_call = Contact { channel: :call, day: date("2027-03-01"), note: "" }

test "an update counts only after a thank-you" {
  play(() => {
    (cora, ann, ruth) = small_charity()
    give(cora, ruth, "2027-02-01")
    tell(ann, ruth, "2027-02-02")
    expect summary_of(ann, ruth).step is :thank
    thank(cora, ruth, "2027-02-02")
    expect summary_of(ann, ruth).step is :update
    tell(ann, ruth, "2027-02-20")
    expect summary_of(ann, ruth).step is :wait
    expect summary_of(ann, ruth).welcome_day == date("2027-03-06")
  })
}

test "an update says what the gift did, and can't be logged ahead of time" {
  play(() => {
    (_, ann, ruth) = small_charity()
    expect tell(ann, ruth, "2027-03-01", " ") fails e
      and e.message.contains("Say what you told them")
    expect tell(ann, ruth, "2027-03-02") fails e and e.message == "That day hasn't come yet."
  })
}

test "another volunteer can't log a contact" {
  play(() => {
    ((_, _, ruth), (bo, _)) = (small_charity(), invited("Bo"))
    expect bo.send(Server.contacts.log(ruth, Seen.of(0), :thanks, phone_call)) fails e
      and e.kind is :not_found
  })
}

test "a thank-you from an old screen doesn't count for a gift that wasn't on it" {
  play(() => {
    (cora, ann, ruth) = small_charity()
    give(cora, ruth, "2027-02-01")
    give(cora, ruth, "2027-02-02")
    expect ann.send(Server.contacts.log(ruth, Seen.of(1), :thanks, phone_call)) fails e
      and e.message.contains("A new gift has been recorded")
    expect summary_of(ann, ruth).step is :thank
  })
}

test "an update from an old screen is stopped, even once the new gift has been thanked for" {
  play(() => {
    (cora, ann, ruth) = small_charity()
    give(cora, ruth, "2027-02-01")
    give(cora, ruth, "2027-02-02")
    thank(cora, ruth, "2027-02-03")
    news = Contact { ..phone_call, note: "It fed ten families." }
    expect ann.send(Server.contacts.log(ruth, Seen.of(1), :update, news)) fails e
      and e.message.contains("A new gift has been recorded")
    expect summary_of(ann, ruth).step is :update
    expect ann.send(Server.contacts.log(ruth, Seen.of(2), :update, news)) is :wait
  })
}

import calls { Edit, Seen }
import server/access_test { Customer }
import server/scenarios { TestClient, anonymous }
import server/two_worlds
import ./account { volunteer, coordinator }
import ./books { ready_to_ask }
import ./contacts { tell, thank }
import ./donor { Details }
import ./donors { add_donor, Assignment, edit_details, summary_of }
import ./gift_import { Preview }
import ./gifts { give }
import ./history { date }
import ./mailing_entries
import ./mailings { draft }
import ./main { play }
import ./people { invited }
import ./requests { ask, Request }
import ./timeline { strike_out }

// This fails if a user can see or change what's another's, or use what's only for coordinators. It
// finds each export by itself.
test "each route keeps users apart" with scenarios {
  set_time_limit(5m)
  access_test.run(play, set_up_users, [
    :shared("/_calls/reset/*"), :shared("/_calls/charity/current"),
  ])
}

// The test above lets a `:shared` route send anything. This one plays a scene twice, changing only
// a secret, and fails if any route then sends an outsider something different.
test "only a coordinator can tell what a volunteer's email address is" with scenarios {
  set_time_limit(5m)
  two_worlds.run(play, worlds => {
    (cora, (bo, _)) = (coordinator(), invited("bo"))
    _ = worlds.secretly_either(
      owner: cora,
      outsiders: [bo, anonymous()],
      () => cora.post_call(Server.people.invite("Ann", "ann@example.com", :volunteer)),
      () => cora.post_call(Server.people.invite("Ann", "amy@example.com", :volunteer)),
    )

    for outsider in [bo, anonymous()] { pry(outsider, "made-up") }
  })
}

test "a volunteer can't tell that someone else's donor has given" with scenarios {
  set_time_limit(5m)
  two_worlds.run(play, worlds => {
    ((cora, _, ruth), bo) = (ready_to_ask(), volunteer("bo"))
    _ = worlds.secretly(owner: cora, outsiders: [copy bo, anonymous()], () => {
      cora.post_call(Server.gifts.record(ruth, 777, date("2027-02-01"), "In memory of Al"))
    })

    for outsider in [bo, anonymous()] { pry(outsider, ruth) }
  })
}

// privacy.stet proves this of today's exports, and this test finds any that are added.
test "a volunteer can't tell that someone else's donor is in the book" with scenarios {
  set_time_limit(5m)
  two_worlds.run(play, worlds => {
    ((cora, ann, ruth), (_, bo_id)) = (ready_to_ask(), invited("bo"))
    _ = worlds.secretly(owner: cora, outsiders: [copy ann, anonymous()], () => {
      _ = add_donor(cora, "Tess")
      cora.post_call(Server.donors.add(Details { name: "Sam" }, bo_id))
    })

    _ = add_donor(cora, "Uma", summary_of(cora, ruth).volunteer_id)
    for outsider in [ann, anonymous()] { pry(outsider, "made-up") }
  })
}

// These are the calls that two_worlds can't make up by itself.
fn pry(outsider: TestClient, donor_id: Str) {
  nothing_new = Preview {
    gift_count: 0,
    total: 0,
    skipped_count: 1,
    new_donors: [],
    filled_count: 0,
  }

  assignments: List<Assignment> = [Assignment { donor_id, volunteer_id: nobody }]
  for call in [
    Server.requests.open(donor_id, Seen.of(1), Request { amount: none, note: "" }),
    Server.requests.close(donor_id, date("2027-03-01"), :declined, ""),
    Server.gift_import.save("Donor,Date,Amount\nRuth,2027-02-01,777", Seen.of(nothing_new)),
    Server.people.invite_again("made-up"),
    Server.mailing_entries.strike("made-up"),
    Server.donors.assign(Seen.of(assignments), nobody),
  ] {
    expect outsider.send(call) fails e and e.kind is :signed_out | :not_found | :forbidden
  }

  expect outsider.send(Server.mailing_entries.forecast("made-up", date("2027-03-01"))) fails e
    and e.kind is :signed_out | :forbidden
  expect outsider.send(Server.mailings.draw_up("Winter", :thanks, :letter)) fails e
    and e.kind is :signed_out | :forbidden
}

// This is called for each of two volunteers, on one server.
fn set_up_users(name: Str) -> Customer {
  ((user, user_id), signed_out, cora) = (invited(name), volunteer("old-{name}"), coordinator())
  expect signed_out.post("/_calls/sign_out", "").status() == 204
  (leaver, leaver_id) = invited("left-{name}", :coordinator)
  _ = user.send(Server.account.rename(Edit.of(name, "Dear {name}")))
  look_after_a_donor(cora, user, user_id, name)
  draft_a_mailing(cora, name)
  Customer {
    people: [user],
    staff: [copy cora],  // They may see every user's data.
    staff_only: only_for_coordinators,
    refused: [(signed_out, "/_calls/account/me")],
    leavers: [(leaver, cora.new_call(Server.people.set_disabled(leaver_id, true)))],
  }
}

fn look_after_a_donor(cora: TestClient, user: TestClient, user_id: Str, name: Str) {
  id = add_donor(cora, "Donor of {name}", user_id)
  edit_details(user, id, it => { it.about = "Knows {name}" })
  give(cora, id, "2026-12-01")
  thank(user, id, "2026-12-02")
  tell(user, id, "2026-12-03", "News from {name}")
  ask(user, id)
  strike_out(user, id, 3)
  ask(user, id)
  user.send(Server.requests.close(id, date("2027-03-01"), :declined, ""))
  strike_out(cora, id, 5)
}

fn draft_a_mailing(cora: TestClient, name: Str) {
  details = Details { name: "Reader for {name}", email: "reader@example.org" }
  id = cora.send(Server.donors.add(details, nobody))
  give(cora, id, "2026-12-01")
  thank(cora, id, "2026-12-02")
  _ = draft(cora, :update, :email)
}

const only_for_coordinators: List<Text> = [
  "/_calls/charity/save",
  "/_calls/charity/time_zones",
  "/_calls/donors/add",
  "/_calls/donors/assign",
  "/_calls/donors/remove",
  "/_calls/gift_import/*",
  "/_calls/gifts/*",
  "/_calls/giving/*",
  "/_calls/mailing_entries/*",
  "/_calls/mailing_lists/*",
  "/_calls/mailings/*",
  "/_calls/people/*",
  "/_calls/timeline/correct_gift",
]

// The books that tests start from. Today is 2027-03-01.
import calls { Edit }
import time { days_between }
import server/scenarios { TestClient, wait }
import ./account { coordinator, signed_in }
import ./contacts { tell, thank }
import ./donor { Details, Wishes }
import ./donors { add_donor, rename, summary_of }
import ./gifts { give }
import ./history { Amount, date, Outcome }
import ./people { invited }
import ./requests { ask }
import ./standing { Step }
import ./timeline { strike_out }

// Most scenes start with Cora the coordinator, Ann the volunteer, and the id of Ann's donor Ruth.
pub fn small_charity() -> (TestClient, TestClient, Text) {
  (cora, (ann, ann_id)) = (coordinator(), invited("Ann"))
  _ = cora.send(Server.account.rename(Edit.of("Coordinator", "Cora")))
  ruth = add_donor(cora, "Ruth", ann_id)
  (cora, ann, ruth)
}

// This is `small_charity`, once Ruth may be asked.
pub fn ready_to_ask() -> (TestClient, TestClient, Text) {
  (cora, ann, ruth) = small_charity()
  give(cora, ruth, "2027-01-05")
  thank(ann, ruth, "2027-01-06")
  tell(ann, ruth, "2027-01-10")
  (cora, ann, ruth)
}

// This is `small_charity`, where Ruth Miller gave $100 in 2026 and may be asked again.
pub fn ruth_millers_book() -> (TestClient, TestClient, Text) {
  (cora, ann, ruth) = small_charity()
  rename(cora, ruth, "Ruth Miller")
  give(cora, ruth, "2026-06-01", 100)
  thank(ann, ruth, "2026-06-02")
  tell(ann, ruth, "2026-07-01")
  (cora, ann, ruth)
}

// This is `ready_to_ask`, once Ruth has been asked on March 1, and her answer is logged on May 31.
pub fn answered_late(outcome: Outcome) -> (TestClient, TestClient, Text) {
  (_, asker, ruth) = ready_to_ask()
  ask(asker, ruth)
  (cora, ann) = wait_until("2027-05-31")
  ann.send(Server.requests.close(ruth, date("2027-03-01"), outcome, ""))
  (cora, ann, ruth)
}

// Returns Cora and Ann, who have signed in again.
pub fn wait_until(day: Str) -> (TestClient, TestClient) {
  wait(24h * days_between(time.date(Clock.now()), date(day)))
  (coordinator(), signed_in("Ann"))
}

// Returns Cora, Ann and Bo, whose donors are at different steps, for tests that read a screen back.
//
//   Donor  Volunteer  Gave in 2026  Gave in 2027  Next step
//   Ruth   Ann        100 + 20.50                 thank
//   Sam    Ann        400           7             update, for this year's gift
//   Tess   Ann        1,000                       ask
//   Uma    Bo         2,000                       wait until March 6
//   Vic    Bo         4,000                       await an answer
//   Wes    nobody     30                          thank
//   Xena   Ann                      9             thank (she also gave 8,000 in 2025)
//   Yuri   Bo                                     await a gift (his 16,000 was struck out)
pub fn busy_book() -> (TestClient, TestClient, TestClient) {
  ((cora, ann, ruth), (bo, bo_id)) = (small_charity(), invited("Bo"))
  ann_id = summary_of(cora, ruth).volunteer_id
  give(cora, ruth, "2026-01-01", 100)
  give(cora, ruth, "2026-12-31", 20.50, "Winter coats")

  sam = cared_for(cora, "Sam", ann_id, 400, told: "2026-07-01")
  give(cora, sam, "2027-01-01", 7)
  thank(ann, sam, "2027-02-26")

  _ = cared_for(cora, "Tess", ann_id, 1_000, told: "2026-07-01")
  _ = cared_for(cora, "Uma", bo_id, 2_000, told: "2027-02-20")
  ask(bo, cared_for(cora, "Vic", bo_id, 4_000, told: "2026-07-01"))
  give(cora, add_donor(cora, "Wes"), "2026-11-01", 30)

  xena = add_donor(cora, "Xena", ann_id)
  give(cora, xena, "2025-12-31", 8_000)
  give(cora, xena, "2027-02-28", 9)

  yuri = add_donor(cora, "Yuri", bo_id)
  give(cora, yuri, "2026-05-05", 16_000)
  strike_out(cora, yuri, 0)
  (cora, ann, bo)
}

fn cared_for(cora: TestClient, name: Str, volunteer_id: Str, amount: Amount, told: Str) -> Text {
  id = add_donor(cora, name, volunteer_id)
  give(cora, id, "2026-06-01", amount)
  thank(cora, id, "2026-06-02")
  tell(cora, id, told)
  id
}

pub data WinterBook {
  cora: TestClient,
  ann: TestClient,
  bo: TestClient,
  ruth: Text,
  sam: Text,
  tess: Text,
  uma: Text,
}

// The mailings' tests start from this.
//
//   Donor  Volunteer  Reached by  Gave                                            Next step
//   Ruth   Ann        email       50, thanked. Then 500 was recorded, dated 2026  thank
//   Sam    Ann        post        10 and 20.50                                    thank
//   Tess   Bo         email       100 in 2026, and is never to be asked           thank
//   Uma    Bo         email       40 in 2026, thanked                             update
pub fn winter_book() -> WinterBook {
  (cora, (ann, ann_id), (bo, bo_id)) = (coordinator(), invited("Ann"), invited("Bo"))
  _ = cora.send(Server.account.rename(Edit.of("Coordinator", "Cora")))
  wishes = Wishes { never_ask: true }

  // They're added out of order, so that a list has to be sorted.
  [uma, tess, sam, ruth] = [
    (Details { name: "Uma", email: "uma@example.org" }, bo_id),
    (Details { name: "Tess", email: "tess@example.org", wishes }, bo_id),
    (Details { name: "Sam", address: "1 Elm St" }, ann_id),
    (Details { name: "Ruth", email: "ruth@example.org" }, ann_id),
  ].map(it => cora.send(Server.donors.add(it.0, it.1))) else panic("there are four")

  give(cora, ruth, "2027-01-05", 50)
  thank(ann, ruth, "2027-01-06")
  give(cora, ruth, "2026-11-01", 500, "Roof")
  give(cora, sam, "2027-02-01", 10)
  give(cora, sam, "2027-02-20", 20.50, "Meals")
  give(cora, tess, "2026-06-01", 100)
  give(cora, uma, "2026-12-01", 40)
  thank(bo, uma, "2027-02-10")
  WinterBook { cora, ann, bo, ruth, sam, tess, uma }
}

// Returns the next steps of Ruth, Sam, Tess and Uma.
pub fn steps(book: WinterBook) -> List<Step> {
  [book.ruth, book.sam, book.tess, book.uma].map(id => summary_of(book.cora, id).step)
}

pub data TypedBook {
  cora: TestClient,
  ann: TestClient,
  bo: TestClient,
  ruth: Text,
  sam: Text,
  uma: Text,
}

// Each donor here lacks some details, for an import to fill in.
//
//   Donor  Volunteer  Has only  Gave                                     Next step
//   Ruth   Ann        an email  500 on 2026-11-01                        thank
//   Sam    Ann        1 Elm St  10 on 2027-02-01, 20.50 on 2027-02-20    thank
//   Uma    Bo                   40 on 2026-12-01, thanked and updated    ask
pub fn typed_book() -> TypedBook {
  (cora, (ann, ann_id), (bo, bo_id)) = (coordinator(), invited("Ann"), invited("Bo"))
  ruth = cora.send(Server.donors.add(Details { name: "Ruth", email: "ruth@example.org" }, ann_id))
  sam = cora.send(Server.donors.add(Details { name: "Sam", address: "1 Elm St" }, ann_id))
  uma = cora.send(Server.donors.add(Details { name: "Uma" }, bo_id))
  give(cora, ruth, "2026-11-01", 500)
  give(cora, sam, "2027-02-01", 10)
  give(cora, sam, "2027-02-20", 20.50)
  give(cora, uma, "2026-12-01", 40)
  thank(bo, uma, "2027-02-10")
  tell(bo, uma, "2027-02-12")
  TypedBook { cora, ann, bo, ruth, sam, uma }
}

// A book with donors at different steps, for tests that read back what's shown. Today is
// 2027-03-01.
//
//   Donor  Volunteer  Gave in 2026  Gave in 2027  Next step
//   Ruth   Ann        100 + 20.50                 thank
//   Sam    Ann        400           7             update, for this year's gift
//   Tess   Ann        1,000                       ask
//   Uma    Bo         2,000                       wait until March 6
//   Vic    Bo         4,000                       await an answer
//   Wes    nobody     30                          thank
//   Xena   Ann                      9             thank (she also gave 8,000 in 2025)
//   Yuri   Bo                                     await a gift (his 16,000 was struck out)
import server/scenarios { TestClient }
import ./contacts { tell, thank }
import ./donors { add_donor, small_charity, summary_of }
import ./gifts { give }
import ./history { Amount }
import ./people { invited }
import ./requests { ask }
import ./timeline { strike_out }

// Returns Cora, Ann and Bo.
pub fn busy_book() -> (TestClient, TestClient, TestClient) {
  ((cora, ann, ruth), (bo, bo_id)) = (small_charity(), invited("Bo"))
  ann_id = summary_of(cora, ruth).volunteer_id
  give(cora, ruth, "2026-01-01", 100)
  give(cora, ruth, "2026-12-31", 20.50, "Winter coats")

  sam = cared_for(cora, "Sam", ann_id, 400, told: "2026-07-01")
  give(cora, sam, "2027-01-01", 7)
  thank(ann, sam, "2027-02-26")

  _ = cared_for(cora, "Tess", ann_id, 1_000, told: "2026-07-01")
  _ = cared_for(cora, "Uma", bo_id, 2_000, told: "2027-02-20")
  ask(bo, cared_for(cora, "Vic", bo_id, 4_000, told: "2026-07-01"))
  give(cora, add_donor(cora, "Wes"), "2026-11-01", 30)

  xena = add_donor(cora, "Xena", ann_id)
  give(cora, xena, "2025-12-31", 8_000)
  give(cora, xena, "2027-02-28", 9)

  yuri = add_donor(cora, "Yuri", bo_id)
  give(cora, yuri, "2026-05-05", 16_000)
  strike_out(cora, yuri, 0)
  (cora, ann, bo)
}

fn cared_for(cora: TestClient, name: Str, volunteer_id: Str, amount: Amount, told: Str) -> Text {
  id = add_donor(cora, name, volunteer_id)
  give(cora, id, "2026-06-01", amount)
  thank(cora, id, "2026-06-02")
  tell(cora, id, told)
  id
}

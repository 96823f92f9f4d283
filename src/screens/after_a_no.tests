// A donor who says no is left in peace.
import test_tabs { css }
import time { days_between }
import server/scenarios { TestClient, wait }
import ../account { coordinator, signed_in }
import ../donors { summary_of }
import ../history { date, Outcome }
import ../main { play }
import ../requests { ask, ready_to_ask }

with scenarios, test_tabs

// Returns Cora and Ann, who have signed in again.
fn wait_until(day: Str) -> (TestClient, TestClient) {
  wait(24h * days_between(time.date(Clock.now()), date(day)))
  (coordinator(), signed_in("Ann"))
}

// This is `ready_to_ask`, once Ruth has been asked on March 1, and her answer is logged on May 31.
pub fn answered_late(outcome: Outcome) -> (TestClient, TestClient, Text) {
  (_, asker, ruth) = ready_to_ask()
  ask(asker, ruth)
  (cora, ann) = wait_until("2027-05-31")
  ann.send(Server.requests.close(ruth, date("2027-03-01"), outcome, ""))
  (cora, ann, ruth)
}

test "the days between requests count from a no" {
  play(() => {
    (_, ann, ruth) = answered_late(:declined)
    tab = ann.open_tab("/donors/{ruth}")
    expect tab.texts(css(".next-step h2")) == ["Quiet time"]
    expect tab.texts(css(".path .when"))[3] == "Aug 29, 2027"
    tab.close()

    expect ask(wait_until("2027-08-28").1, ruth) fails e
      and e.message == "It's too soon. Ruth can be asked from August 29, 2027."
    ask(wait_until("2027-08-29").1, ruth)
  })
}

test "no reply starts no quiet time" {
  play(() => {
    (_, ann, ruth) = answered_late(:no_reply)
    expect summary_of(ann, ruth).step is :ask
  })
}

import ./donor { Details, Wishes }
import ./history { answer, date, gift, request, struck, thanks, update }

const cared_for: List<Entry> = [gift("2027-01-05"), thanks("2027-01-06"), update("2027-01-10")]

fn standing(history: List<Entry>, today: Str, wishes: Wishes = Wishes {}) -> (Step, Text) {
  ruth = Donor { details: Details { name: "Ruth", wishes }, history }
  day = welcome_day(ruth, Pacing {}, date(today))
  (next_step(ruth, Pacing {}, date(today)), day.map(it => "{it}") else "no day")
}

test "the steps come in order, and the welcome day slips while one is owed" {
  expect standing([], "2027-01-05") == (:await_gift, "no day")
  expect standing(cared_for[..1], "2027-01-05") == (:thank, "2027-01-19")
  expect standing(cared_for[..2], "2027-01-08") == (:update, "2027-01-22")
  expect standing(cared_for, "2027-01-23") == (:wait, "2027-01-24")
  expect standing(cared_for, "2027-01-24") == (:ask, "2027-01-24")
}

test "a request stays open until it's answered, and the next one waits 90 days" {
  asked = cared_for + [request("2027-02-01")]
  expect standing(asked, "2027-09-01").0 is :await_answer
  expect standing(asked + [answer("2027-02-10")], "2027-05-01") == (:wait, "2027-05-02")
  expect standing(asked + [answer("2027-02-10")], "2027-05-02") == (:ask, "2027-05-02")
}

test "a no starts the 90 days again, until it's struck out itself" {
  (asked, no) = (request("2027-03-01"), answer("2027-05-31", :declined))
  given_since: List<Entry> = [gift("2027-06-01"), thanks("2027-06-02"), update("2027-06-03")]
  for history in [
    cared_for + [asked, no],
    cared_for + [struck(asked), no],
    cared_for + [asked, no] + given_since,
    cared_for + [asked, no, request("2027-03-02"), answer("2027-03-03", :declined)],
  ] {
    expect standing(history, "2027-08-28") == (:wait, "2027-08-29")
    expect standing(history, "2027-08-29") == (:ask, "2027-08-29")
  }

  expect standing(cared_for + [struck(asked), struck(no)], "2027-05-31") == (:ask, "2027-01-24")
}

test "a gift answers a request, unless it was made before it" {
  asked = cared_for + [request("2027-02-01")]
  expect open_request(asked + [gift("2027-02-01")]) is none
  expect open_request(asked + [gift("2027-01-31")]) == request("2027-02-01")
  expect open_request(asked + [struck(gift("2027-02-01"))]) == request("2027-02-01")
  expect standing(asked + [gift("2027-01-31")], "2027-02-02") == (:thank, "2027-05-02")
}

test "a request that's struck out delays nothing" {
  expect standing(cared_for + [struck(request("2027-02-01"))], "2027-02-01") == (:ask, "2027-01-24")
}

test "a donor who is never to be asked is still thanked" {
  wishes = Wishes { never_ask: true }
  expect standing(cared_for[..1], "2027-06-01", wishes) == (:thank, "no day")
  expect standing(cared_for, "2027-06-01", wishes) == (:never_ask, "no day")
}

test "a donor's own date can put a request off, but can't bring it forward" {
  late = Wishes { not_before: date("9999-12-31") }
  early = Wishes { not_before: date("2027-01-11") }
  expect standing(cared_for, "2027-06-01", late) == (:wait, "9999-12-31")
  expect standing(cared_for, "2027-01-12", early) == (:wait, "2027-01-24")
}

test "the quiet time runs from the request with the latest date, wherever it is in the history" {
  asked = cared_for + [request("2027-02-10"), request("2027-02-01"), answer("2027-02-11")]
  expect standing(asked, "2027-05-10") == (:wait, "2027-05-11")
}

test "nobody is asked if their quiet time would outlast the calendar" {
  expect standing(cared_for[..2] + [update("9999-12-17")], "9999-12-31") == (:ask, "9999-12-31")
  expect standing(cared_for[..2] + [update("9999-12-18")], "9999-12-31") == (:never_ask, "no day")
}

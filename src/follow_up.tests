import ./history { date, gift, struck, thanks, update }

test "a thank-you and then an update follow a gift, even on the same day" {
  day = "2027-01-05"
  expect follow_up([gift(day), thanks(day), update(day)]).updated == date(day)
  expect follow_up([gift(day), update(day), thanks(day)]).updated is none
  expect follow_up([thanks(day), update(day), gift(day)]) == FollowUp { gave: date(day) }
}

test "nothing follows a gift that was never made" {
  expect follow_up([]) == FollowUp {}
  expect follow_up([thanks("2027-01-05"), update("2027-01-06")]) == FollowUp {}
}

test "an entry that's dated too early doesn't count, though it was logged later" {
  expect follow_up([gift("2027-01-05"), thanks("2027-01-04")]).thanked is none
  expect follow_up([gift("2027-01-05"), thanks("2027-01-09"), update("2027-01-08")]).updated is none
}

test "an old gift that's recorded late needs thanks that follow every gift" {
  entries: List<Entry> = [
    gift("2027-01-05"), thanks("2027-01-06"), update("2027-01-07"), gift("2026-06-01"),
  ]
  expect follow_up(entries) == FollowUp { gave: date("2027-01-05") }
  expect follow_up(entries + [thanks("2026-06-02")]).thanked is none
  expect follow_up(entries + [thanks("2027-01-06")]).thanked == date("2027-01-06")
}

test "an entry that's struck out doesn't count" {
  (given, thanked, told) = (gift("2027-01-05"), thanks("2027-01-06"), update("2027-01-07"))
  expect follow_up([given, struck(thanked), told]) == FollowUp { gave: given.day }
  expect follow_up([given, thanked, told, struck(gift("2027-02-01"))]).updated == told.day
}

test "more thanks and more news delay nothing" {
  first: List<Entry> = [gift("2027-01-05"), thanks("2027-01-06"), update("2027-01-07")]
  expect follow_up(first + [thanks("2027-02-01"), update("2027-02-02")]) == follow_up(first)
}

// Where things stand with a donor: their next proper step, and when a request is welcome.
import time { Date, days_between }
import ./donor { Donor }
import ./follow_up { follow_up, FollowUp, has_given, was_thanked, was_updated }
import ./history { Entry, latest_day }

pub type Days = Int where 0 <= it <= 3_650, "Enter a number of days from 0 to 3,650."

// How long the charity leaves a donor in peace.
pub data Pacing { after_update: Days = 14, between_requests: Days = 90 }

pub type Step = thank | update | ask | await_answer | wait | never_ask | await_gift

pub fn Step.is_owed(self) -> Bool { self is :thank | :update }

pub fn next_step(donor: Donor, pacing: Pacing, today: Date) -> Step {
  spec history = donor.history

  // Whatever else is true of a donor, what they're owed comes first.
  claim (result is :thank) == (has_given(history) and not was_thanked(history))
  claim (result is :update)
    == (has_given(history) and was_thanked(history) and not was_updated(history))
  claim if result is :ask { has_given(history) and was_updated(history) }

  FollowUp { gave, thanked, updated } = follow_up(donor.history)
  if gave is none { return :await_gift }
  if thanked is none { return :thank }
  if updated is none { return :update }
  if open_request(donor.history) is not none { return :await_answer }
  day = welcome_day(donor, pacing, today) else return :never_ask
  if day <= today { :ask } else { :wait }
}

// The earliest day that a request is welcome, or none if no day is. If thanks or an update are
// still owed, this supposes that they're given today.
pub fn welcome_day(donor: Donor, pacing: Pacing, today: Date) -> Date? {
  (wishes, progress) = (donor.details.wishes, follow_up(donor.history))
  if wishes.never_ask or progress.gave is none { return none }

  var day = try (progress.updated else today).plus_days(pacing.after_update)
  if latest_day(donor.history, :request) is some(asked) {
    day = max(day, try asked.plus_days(pacing.between_requests))
  }

  max(day, wishes.not_before else day)
}

// A request stays open until it's answered. A gift is an answer, unless it came before the request
// and was only recorded after.
pub fn open_request(history: [Entry]) -> Entry? {
  at = try history.find_last_where(entry => entry.counts_as(:request))
  request = history[at]
  is_answered = history[at + 1..].any(entry => {
    entry.counts_as(:answer) or (entry.counts_as(:gift) and request.day <= entry.day)
  })

  if is_answered { none } else { request }
}

pub proof fn nobody_is_pestered(donor: Donor, pacing: Pacing, today: Date) {
  require next_step(donor, pacing, today) is :ask
  claim not donor.details.wishes.never_ask
  claim if donor.details.wishes.not_before is some(day) { day <= today }
  claim follow_up(donor.history).updated is some(told)
    and days_between(told, today) >= pacing.after_update
  claim every entry in donor.history {
    if entry.counts_as(:request) { days_between(entry.day, today) >= pacing.between_requests }
  }

  claim every entry in donor.history {
    if entry.counts_as(:gift) { days_between(entry.day, today) >= pacing.after_update }
  }
}

// The day that's shown is the day that's enforced, and nobody is held back past it.
pub proof fn welcome_day_decides(donor: Donor, pacing: Pacing, today: Date) {
  require has_given(donor.history) and was_updated(donor.history)
  require open_request(donor.history) is none
  claim (next_step(donor, pacing, today) is :ask)
    == (welcome_day(donor, pacing, today) is some(day) and day <= today)
}

// Where things stand with a donor: their next proper step, and when a request is welcome.
import time { Date, days_between }
import ./donor { Donor }
import ./follow_up { follow_up, FollowUp, has_given, update_still_counts, was_thanked, was_updated }
import ./history { Entry }

pub type Days = Int where 0 <= it <= 3_650, "Enter a number of days from 0 to 3,650."

// How long the charity leaves a donor in peace.
pub data Pacing { after_update: Days = 14, between_requests: Days = 90 }

pub type Step = thank | update | ask | await_answer | wait | never_ask | await_gift

pub fn Step.is_owed(self) -> Bool { self is :thank | :update }

pub fn next_step(donor: Donor, pacing: Pacing, today: Date) -> Step {
  spec history = donor.history

  // Whatever else is true of a donor, what they're owed comes first.
  claim (result is :thank) == (has_given(history) and not was_thanked(history))
  claim (result is :update)
    == (has_given(history) and was_thanked(history) and not was_updated(history))
  claim if result is :ask { has_given(history) and was_updated(history) }

  spec is_cared_for = has_given(history) and was_updated(history)
  claim (result is :await_gift) == not has_given(history)
  claim (result is :await_answer) == (is_cared_for and has_open_request(history))
  claim (result is :ask) == may_be_asked(donor, pacing, today)

  FollowUp { gave, thanked, updated } = follow_up(donor.history)
  if gave is none { return :await_gift }
  if thanked is none { return :thank }
  if updated is none { return :update }
  if open_request(donor.history) is not none { return :await_answer }
  day = welcome_day(donor, pacing, today) else return :never_ask
  if day <= today { :ask } else { :wait }
}

// The earliest day that a request is welcome, or none if no day is. If thanks or an update are
// still owed, this supposes that they're given today.
pub fn welcome_day(donor: Donor, pacing: Pacing, today: Date) -> Date? {
  claim if result is some(first) { is_welcome_on(first, donor, pacing, today) }
  claim every other: Date {
    if is_welcome_on(other, donor, pacing, today) { result is some(first) and first <= other }
  }

  (wishes, progress) = (donor.details.wishes, follow_up(donor.history))
  if wishes.never_ask or progress.gave is none { return none }

  var day = try (progress.updated else today).plus_days(pacing.after_update)
  if donor.history.filter(starts_quiet_time).map(entry => entry.day).max() is some(start) {
    day = max(day, try start.plus_days(pacing.between_requests))
  }

  max(day, wishes.not_before else day)
}

// The days between requests count from each request, and from each no.
fn starts_quiet_time(entry: Entry) -> Bool {
  entry.counts_as(:request) or (entry.counts_as(:answer) and entry.event is :answer(:declined))
}

pub fn open_request(history: [Entry]) -> Entry? {
  claim (result is not none) == has_open_request(history)
  claim every it in 0..history.size {
    if is_open_request(history, it) { result == history[it] }
  }

  history[try open_position(history)]
}

// A request stays open until it's answered. A gift is an answer, unless it came before the request
// and was only recorded after.
pub fn open_position(history: [Entry]) -> Int? {
  claim if result is some(it) { is_open_request(history, it) }
  claim every it in 0..history.size {
    if is_open_request(history, it) { result == it }
  }

  at = try history.find_last_where(entry => entry.counts_as(:request))
  request = history[at]
  is_answered = history[at + 1..].any(entry => {
    entry.counts_as(:answer) or (entry.counts_as(:gift) and request.day <= entry.day)
  })

  if is_answered { none } else { at }
}

// ## The rules in NOTES.md, which the code above is proved to follow

pub spec fn may_be_asked(donor: Donor, pacing: Pacing, today: Date) -> Bool {
  opaque

  was_updated(donor.history)
    and not has_open_request(donor.history)
    and is_welcome_on(today, donor, pacing, today)
}

spec fn is_welcome_on(day: Date, donor: Donor, pacing: Pacing, today: Date) -> Bool {
  (wishes, told) = (donor.details.wishes, follow_up(donor.history).updated else today)
  has_given(donor.history)
    and not wishes.never_ask
    and (wishes.not_before else day) <= day
    and days_between(told, day) >= pacing.after_update
    and every entry in donor.history {
      if entry.struck_by is none and entry.event is :request(_) | :answer(:declined) {
        days_between(entry.day, day) >= pacing.between_requests
      }
    }
}

spec fn is_answered(history: [Entry], at: Int) -> Bool {
  0 <= at and any later in at + 1..history.size {
    history[later].counts_as(:answer)
      or (history[later].counts_as(:gift) and history[at].day <= history[later].day)
  }
}

// Only a donor's last request can be open.
pub spec fn is_open_request(history: [Entry], at: Int) -> Bool {
  0 <= at < history.size
    and history[at].counts_as(:request)
    and not is_answered(history, at)
    and every later in at + 1..history.size { not history[later].counts_as(:request) }
}

spec fn has_open_request(history: [Entry]) -> Bool {
  opaque

  any at in 0..history.size { is_open_request(history, at) }
}

// ## What must never happen to a donor

// A request is never dated before an earlier one, by `nobody_is_pestered`, so looking at the last
// one misses none that's unanswered.
pub proof fn no_request_is_overlooked(donor: Donor, pacing: Pacing, today: Date, at: Int) {
  spec history = donor.history

  require next_step(donor, pacing, today) is :ask
  require 0 <= at < history.size and history[at].counts_as(:request)
  require every later in at..history.size {
    if history[later].counts_as(:request) { history[at].day <= history[later].day }
  }

  claim is_answered(history, at)
}

// More thanks or more news never put the welcome day back.
pub proof fn more_care_delays_nothing(
  was: Donor,
  now: Donor,
  added: Entry,
  pacing: Pacing,
  today: Date,
) {
  require now.details == was.details and now.history == was.history + [added]
  require added.event is :thanks(_) | :update(_) and added.day <= today
  claim if welcome_day(was, pacing, today) is some(promised) {
    welcome_day(now, pacing, today) is some(day) and day <= promised
  }

  update_still_counts(was.history, now.history, added)
}

pub proof fn nobody_is_pestered(donor: Donor, pacing: Pacing, today: Date) {
  require next_step(donor, pacing, today) is :ask
  claim not donor.details.wishes.never_ask
  claim if donor.details.wishes.not_before is some(day) { day <= today }
  claim follow_up(donor.history).updated is some(told)
    and days_between(told, today) >= pacing.after_update
  claim every entry in donor.history {
    if entry.counts_as(:request) { days_between(entry.day, today) >= pacing.between_requests }
  }

  claim every entry in donor.history {
    if entry.counts_as(:gift) { days_between(entry.day, today) >= pacing.after_update }
  }
}

// A no that stands is respected, whatever else the history has, and even if its request is struck
// out. So nothing that's logged later can shorten the wait.
pub proof fn a_no_buys_peace(donor: Donor, pacing: Pacing, today: Date, no: Entry) {
  require donor.history.has(no) and no.event == :answer(:declined) and no.struck_by is none
  claim if days_between(no.day, today) < pacing.between_requests {
    next_step(donor, pacing, today) is not :ask
  }

  claim if welcome_day(donor, pacing, today) is some(shown) {
    days_between(no.day, shown) >= pacing.between_requests
  }
}

// The day that's shown is the day that's enforced, and nobody is held back past it.
pub proof fn welcome_day_decides(donor: Donor, pacing: Pacing, today: Date) {
  require has_given(donor.history) and was_updated(donor.history)
  require open_request(donor.history) is none
  claim (next_step(donor, pacing, today) is :ask)
    == (welcome_day(donor, pacing, today) is some(day) and day <= today)
}

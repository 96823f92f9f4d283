// Whether a thank-you and then an update have followed a donor's latest gift.
import time { Date }
import ./history { Entry, latest_day }

// Each day is the earliest that counts, so saying thanks again or sending more news delays nothing.
pub data FollowUp { gave: Date? = none, thanked: Date? = none, updated: Date? = none }

pub fn follow_up(history: [Entry]) -> FollowUp {
  claim (result.gave is not none) == has_given(history)
  claim (result.thanked is not none) == (has_given(history) and was_thanked(history))
  claim (result.updated is not none) == (has_given(history) and was_updated(history))
  claim if has_given(history) {
    is_earliest(result.updated, history, it => is_due_update(history, it))
  }

  var so_far = FollowUp {}
  for at, entry in history {
    // What's true of the entries so far is true of them all at the end.
    invariant so_far.describes(history[..at])

    proof after_is_right(so_far, history[..at], history[..at + 1], entry)
    so_far = so_far.after(entry)
  }

  so_far
}

// How things would stand if this entry were logged too.
pub fn follow_up_after(history: [Entry], added: Entry) -> FollowUp {
  require history.size < Size.max_items()
  spec longer = history + [added]
  claim (result.thanked is not none) == (has_given(longer) and was_thanked(longer))
  claim (result.updated is not none) == (has_given(longer) and was_updated(longer))

  so_far = follow_up(history)
  proof after_is_right(so_far, history, longer, added)
  so_far.after(added)
}

// How things stood just after each entry was logged.
pub fn follow_ups(history: [Entry]) -> List<FollowUp> {
  claim result.size == history.size
  claim every at in 0..history.size { result[at].describes(history[..at + 1]) }

  var so_far = FollowUp {}, stages = List<FollowUp>()
  for at, entry in history {
    proof after_is_right(so_far, history[..at], history[..at + 1], entry)
    so_far = so_far.after(entry)
    stages.push(so_far)
  }

  stages
}

fn FollowUp.after(self, entry: Entry) -> FollowUp {
  if entry.counts_as(:gift) {
    FollowUp { gave: max(entry.day, @gave else entry.day) }
  } else if entry.counts_as(:thanks) and @gave is some(day) and day <= entry.day {
    FollowUp { ..self, thanked: earlier(@thanked, entry.day) }
  } else if entry.counts_as(:update) and @thanked is some(day) and day <= entry.day {
    FollowUp { ..self, updated: earlier(@updated, entry.day) }
  } else {
    self
  }
}

fn earlier(known: Date?, day: Date) -> Date {
  if known is some(other) and other < day { other } else { day }
}

// Whether a thank-you or an update left the donor still without one that counts.
pub fn is_out_of_turn(entry: Entry, afterwards: FollowUp) -> Bool {
  (entry.counts_as(:thanks) and afterwards.thanked is none)
    or (entry.counts_as(:update) and afterwards.updated is none)
}

// Returns the position of each gift that no thank-you has followed.
pub fn unthanked_gifts(history: [Entry]) -> List<Int> {
  claim every it: Int { result.has(it) == is_unthanked_gift(history, it) }

  var found = List<Int>()
  var thanked: Date? = none
  for at, entry in reverse history {
    invariant thanked == latest_day(history[at..], :thanks)
    invariant every it: Int {
      found.has(it) == (it >= at and is_unthanked_gift(history, it))
    }

    if entry.counts_as(:thanks) {
      thanked = max(entry.day, thanked else entry.day)
    } else if entry.counts_as(:gift) and not (thanked is some(day) and entry.day <= day) {
      found.push(at)
    }
  }

  found
}

// ## The brief's rule, which the code above is proved to follow

spec fn follows(history: [Entry], later: Int, first: Int) -> Bool {
  0 <= first < later < history.size and history[first].day <= history[later].day
}

pub spec fn has_given(history: [Entry]) -> Bool {
  any gift in 0..history.size { history[gift].counts_as(:gift) }
}

spec fn is_unthanked_gift(history: [Entry], at: Int) -> Bool {
  0 <= at < history.size and history[at].counts_as(:gift) and every later in 0..history.size {
    not (history[later].counts_as(:thanks) and follows(history, later, at))
  }
}

// A thank-you has to follow every gift, since the one that was recorded last may not be the one
// with the latest date.
spec fn is_due_thanks(history: [Entry], at: Int) -> Bool {
  0 <= at < history.size and history[at].counts_as(:thanks) and every gift in 0..history.size {
    if history[gift].counts_as(:gift) { follows(history, at, gift) }
  }
}

spec fn is_due_update(history: [Entry], at: Int) -> Bool {
  0 <= at < history.size and history[at].counts_as(:update) and any thanks in 0..at {
    is_due_thanks(history, thanks) and follows(history, at, thanks)
  }
}

pub spec fn was_thanked(history: [Entry]) -> Bool {
  any at in 0..history.size { is_due_thanks(history, at) }
}

pub spec fn was_updated(history: [Entry]) -> Bool {
  any at in 0..history.size { is_due_update(history, at) }
}

// Says that `day` is the earliest among the entries that count, or none if none do.
spec fn is_earliest(day: Date?, history: [Entry], counts: fn(Int) -> Bool) -> Bool {
  (day is none or any at in 0..history.size { counts(at) and day == history[at].day })
    and every at in 0..history.size {
      if counts(at) { day is some(first) and first <= history[at].day }
    }
}

spec fn FollowUp.describes(self, history: [Entry]) -> Bool {
  @gave == latest_day(history, :gift)
    and if has_given(history) {
      is_earliest(@thanked, history, it => is_due_thanks(history, it))
        and is_earliest(@updated, history, it => is_due_update(history, it))
    } else {
      @thanked is none and @updated is none
    }
}

proof fn after_is_right(so_far: FollowUp, was: [Entry], now: [Entry], added: Entry) {
  require so_far.describes(was) and now == was + [added]
  claim so_far.after(added).describes(now)

  if not added.counts_as(:gift) {
    prove every at in 0..was.size { is_due_thanks(now, at) == is_due_thanks(was, at) }
    prove every at in 0..was.size { is_due_update(now, at) == is_due_update(was, at) }
  }
}

// Whatever is logged, unless it's a gift, an update that counted still does.
pub proof fn update_still_counts(was: [Entry], now: [Entry], added: Entry) {
  require now == was + [added] and not added.counts_as(:gift)
  claim has_given(now) == has_given(was)
  claim match follow_up(was).updated {
    some(told) => follow_up(now).updated is some(day) and day <= told
    none => (follow_up(now).updated else added.day) == added.day
  }

  prove every at in 0..was.size { is_due_thanks(now, at) == is_due_thanks(was, at) }
}

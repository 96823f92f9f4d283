// How a donor may change. `State.rules` asks each of these about every donor that a change touches,
// whichever mutation made it.
import time { Date }
import ./donor { Cleared, Donor }
import ./follow_up { has_given, was_updated }
import ./history { Amount, Entry, gifts_recorded }
import ./standing { may_be_asked, next_step, open_position, Pacing }

// One donor, before and after a change. They're none before they're added, and once they're
// removed.
pub data Change { before: Donor?, after: Donor? }

fn history_of(donor: Donor?) -> List<Entry> { donor?.history else [] }

fn Change.all_added(self, rule: fn(Entry) -> Bool) -> Bool {
  (was, now) = (history_of(@before), history_of(@after))
  every at in was.size..now.size { rule(now[at]) }
}

// Compares each entry that was there before with the one that's in its place now.
fn Change.all_kept(self, rule: fn(Entry, Entry) -> Bool) -> Bool {
  (was, now) = (history_of(@before), history_of(@after))
  every at in 0..min(was.size, now.size) { rule(was[at], now[at]) }
}

pub fn Change.opens_request(self) -> Bool {
  not @all_added(entry => entry.event.kind() is not :request)
}

// A request has to be the only change, so that it can't be saved along with a gift that would have
// blocked it.
pub fn Change.is_welcome_request(self, pacing: Pacing, today: Date) -> Bool {
  claim if result {
    @before is some(asked) and has_given(asked.history) and was_updated(asked.history)
  }

  claim if result {
    @before is some(asked) and may_be_asked(asked, pacing, today)
  }

  // No request that's welcome is turned away.
  claim if @before is some(asked)
      and @after is some(changed)
      and changed.history.last() is some(last) {
    if next_step(asked, pacing, today) is :ask
        and last.day == today
        and changed.details == asked.details
        and changed.history == asked.history + [last] {
      result
    }
  }

  (some(was), some(now)) = (@before, @after) else return false
  next_step(was, pacing, today) is :ask
    and now.details == was.details
    and now.history.size == was.history.size + 1
    and @all_kept((old_entry, entry) => entry == old_entry)
    and @all_added(entry => entry.day == today)
}

pub fn Change.leaves_gifts_alone(self) -> Bool {
  @all_added(entry => entry.event.kind() is not :gift)
    and @all_kept((was, now) => was.event.kind() is not :gift or now == was)
}

pub fn Change.leaves_others_entries_alone(self, user_id: Str) -> Bool {
  @all_kept((was, now) => was.author_id == user_id or now == was)
}

pub fn Change.leaves_answers_alone(self) -> Bool {
  @all_kept((was, now) => was.event.kind() is not :answer or now == was)
}

// The one request that may change is the one that's open, if it's from today.
pub fn Change.leaves_past_requests_alone(self, today: Date) -> Bool {
  (was, now) = (history_of(@before), history_of(@after))
  every at in 0..min(was.size, now.size) {
    was[at].event.kind() is not :request
      or now[at] == was[at]
      or (was[at].day == today and open_position(was) == at)
  }
}

pub fn Change.keeps_wishes(self, today: Date) -> Bool {
  (some(was), some(now)) = (@before, @after) else return true
  now.details.wishes.keep(was.details.wishes, today)
}

// A donor can only be removed once all of their entries are struck out.
pub fn Change.keeps_history(self) -> Bool {
  history = history_of(@before)
  after = @after else return history.all(entry => entry.struck_by is not none)
  after.history.size >= history.size and @all_kept(is_same_entry)
}

// An entry may be struck out, and a gift's amount and note may be corrected.
fn is_same_entry(was: Entry, now: Entry) -> Bool {
  if was.struck_by is not none { return now == was }
  is_gift = was.event.kind() is :gift and now.event.kind() is :gift
  now.day == was.day
    and now.author_id == was.author_id
    and now.mailing == was.mailing
    and (is_gift or (now.event == was.event and now.note == was.note))
}

// However often a gift is corrected, the book still says what it was recorded as.
pub fn Change.keeps_first_amounts(self) -> Bool {
  @all_added(entry => entry.first_amount is none)
    and @all_kept((was, now) => recorded_as(now) == recorded_as(was))
}

fn recorded_as(entry: Entry) -> Amount? {
  if entry.first_amount is none and entry.event is :gift(amount) { return amount }
  entry.first_amount
}

pub fn Change.is_signed_by(self, user_id: Str) -> Bool {
  @all_added(entry => entry.author_id == user_id and entry.struck_by is none)
    and @all_kept((was, now) => now.struck_by == was.struck_by or now.struck_by == user_id)
}

pub fn Change.adds_nothing_after(self, today: Date) -> Bool {
  @all_added(entry => entry.day <= today)
}

pub fn Change.keeps_name(self) -> Bool { @before?.details.name == @after?.details.name }

// A rename adds the old name to the donor's former names, and nothing else changes those.
pub fn Change.remembers_names(self) -> Bool {
  now = @after else return true
  was = @before else return now.former_names.is_empty()
  if now.details.name == was.details.name { return now.former_names == was.former_names }
  now.former_names == was.former_names + [was.details.name]
}

// Clearing a detail marks it for good, and nothing else does.
pub fn Change.remembers_clearing(self) -> Bool {
  now = @after else return true
  was = @before else return now.cleared == Cleared {}
  now.cleared == was.cleared.after(was.details, now.details)
}

pub fn Change.adds_from_mailing(self) -> Bool { not @all_added(entry => entry.mailing is none) }

// Returns the id of a mailing, if its entry is the only one that's added.
pub fn Change.only_mailing(self) -> Text? {
  (was, now) = (history_of(@before), history_of(@after))
  if now.size != was.size + 1 { return none }
  now[was.size].mailing?.id
}

// An old screen is known by its count of gifts. No change that the rules allow can lower that
// count, and so hide a new gift.
pub proof fn gift_count_only_rises(was: Donor, now: Donor) {
  require Change { before: was, after: now }.keeps_history()
  claim gifts_recorded(now.history)
    == gifts_recorded(was.history)
      + now.history[was.history.size..].count(entry => entry.event is :gift(_))
}

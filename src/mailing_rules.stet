// How a mailing and its list may change. This is part of state.stet, since it looks inside donors.
part of state

import ./history { gifts_recorded }
import ./mailing { Sent }

fn guard_mailings(before: State, after: State, edit tx: saved_state.Tx) {
  by_coordinator = is_coordinator(tx.role)

  kept_mailings = tx.keeps_rule(
    "only a coordinator changes a mailing",
    by_coordinator
      or (after.mailings.all_changes(before.mailings, (_, _, _) => false)
        and after.listings.all_changes(before.listings, (_, _, _) => false)),
  )
  proved require kept_mailings

  kept_one_logging = tx.keeps_rule(
    "a mailing is logged at most once, and then stays on view",
    after.mailings.all_changes(before.mailings, (_, was, now) => mailing_may_become(was, now)),
  )
  proved require kept_one_logging

  kept_lists = tx.keeps_rule(
    "a mailing's list is fixed when it's drawn up, with each donor's count of gifts",
    after.listings.all_changes(
      before.listings,
      (key, was, now) => after.keeps_list(before, key, was, now),
    ),
  )
  proved require kept_lists

  kept_to_list = tx.keeps_rule(
    "a mailing gives an entry only as it's logged, to a donor on its list who has no new gift",
    after.donors.all_changes(before.donors, (id, was, now) => {
      change = Change { before: copy_of_donor(was), after: copy_of_donor(now) }
      not change.adds_from_mailing() or after.is_due_mailing(before, id, change)
    }),
  )
  proved require kept_to_list

  kept_whole = tx.keeps_rule(
    "a mailing is logged whole",
    after.mailings.all_changes(before.mailings, (id, _, _) => {
      not after.logs_mailing(before, id)
        or before.listings.keys_in(:under(id)).all(key => after.enters_or_skips(before, key))
    }),
  )
  proved require kept_whole
}

// A mailing starts as a draft, which may be discarded or logged. After that it can only be struck
// out.
fn mailing_may_become(before: Mailing?, after: Mailing?) -> Bool {
  was = before else return after?.sent is none
  now = after else return was.sent is none
  sent = was.sent else return now == Mailing { ..was, sent: now.sent }
  now
    == Mailing { ..was, sent: Sent { ..sent, struck_by: sent.struck_by else now.sent?.struck_by } }
}

fn State.is_draft(self, mailing_id: Text) -> Bool {
  @mailings.get(mailing_id) is some(found) and found.sent is none
}

fn State.logs_mailing(self, earlier: State, id: Text) -> Bool {
  earlier.is_draft(id) and @mailings.get(id)?.sent is not none
}

fn State.gift_count(self, donor_id: Text) -> Int? {
  gifts_recorded((try donor_in(@donors.get(donor_id))).history)
}

fn State.keeps_list(self, earlier: State, key: (Text, Text), was: Listing?, now: Listing?) -> Bool {
  (mailing_id, donor_id) = key
  listing = now else return earlier.is_draft(mailing_id) or not @donors.has(donor_id)
  if not earlier.mailings.has(mailing_id) { return @gift_count(donor_id) == listing.gifts_recorded }
  @logs_mailing(earlier, mailing_id)
    and was is some(fixed)
    and listing == Listing { ..fixed, skipped: listing.skipped }
}

fn State.is_due_mailing(self, earlier: State, donor_id: Text, change: Change) -> Bool {
  mailing_id = change.only_mailing() else return false
  listing = earlier.listings.get((mailing_id, donor_id)) else return false
  @logs_mailing(earlier, mailing_id) and @gift_count(donor_id) == listing.gifts_recorded
}

// Says that a listed donor has either got the mailing's entry, or been marked as skipped.
fn State.enters_or_skips(self, earlier: State, key: (Text, Text)) -> Bool {
  (mailing_id, id) = key
  listing = @listings.get(key) else return false
  change = Change {
    before: copy_of_donor(earlier.donors.get(id)),
    after: copy_of_donor(@donors.get(id)),
  }

  (change.only_mailing() == mailing_id) == (listing.skipped is none)
}

// The rules that every change to the book has to pass. donor_rules.stet says what each asks of one
// donor, and mailing_rules.stet has the mailings' rules.
part of state

import time { Date }
import ../share/volunteers { nobody }
import ./donor { Donor }
import ./donor_rules { Change }
import ./roles { is_coordinator }

pub State is saved_state.Stored {
  keeps_members = true
  keeps_jobs = true
  staff_role = Role.coordinator.rank()  // The lowest rank for an export that takes `Staff`.

  // This runs after every change, whichever mutation, job or sign-up made it. If a rule is broken,
  // nothing is saved. `stet prove` shows that each change meets every `proved require`, both here
  // and in the functions that this calls.
  fn rules(before: State, after: State, edit tx: saved_state.Tx) {
    // A new table won't compile until it's listed here, which is the time to give it rules.
    State { settings: _, names: _, donors: _, mailings: _, listings: _ } = after

    today = before.settings.today(tx.now)
    guard_roles(before, after, edit tx, today)
    guard_requests(before, after, edit tx, today)
    guard_records(before, after, edit tx, today)
    guard_mailings(before, after, edit tx)

    // No donor is given another's name. This is only proved, since a check would read every donor.
    kept_names: ProofOnly<Bool> = proof_only(tx.skips_proof or after.has_no_new_twins(before))
    proved require kept_names
  }
}

// What's left to a coordinator.
fn guard_roles(before: State, after: State, edit tx: saved_state.Tx, today: Date) {
  (user_id, by_coordinator) = (tx.user_id, is_coordinator(tx.role))

  tx.guard_rule(
    "only a coordinator sets someone else's name",
    by_coordinator or after.names.all_changes(before.names, (id, _, _) => id == user_id),
  )

  kept_settings = tx.keeps_rule(
    "only a coordinator changes the settings",
    by_coordinator or after.settings == before.settings,
  )
  proved require kept_settings

  kept_assignments = tx.keeps_rule(
    "only a coordinator adds, removes or assigns a donor",
    by_coordinator
      or after.donors.all_changes(before.donors, (_, was, now) => was?.owner == now?.owner),
  )
  proved require kept_assignments

  kept_own_donors = tx.keeps_rule(
    "a volunteer changes only their own donors, and never a name or a gift",
    by_coordinator or all_donors(before, after, (volunteer_id, change) => {
      volunteer_id == user_id and change.keeps_name() and change.leaves_gifts_alone()
    }),
  )
  proved require kept_own_donors

  kept_own_entries = tx.keeps_rule(
    "a volunteer strikes out only what they logged",
    by_coordinator
      or all_donors(before, after, (_, change) => change.leaves_others_entries_alone(user_id)),
  )
  proved require kept_own_entries

  kept_holds = tx.keeps_rule(
    "only a coordinator takes back an answer, a past request or a wish that's in force",
    by_coordinator or all_donors(before, after, (_, change) => {
      change.leaves_answers_alone()
        and change.leaves_past_requests_alone(today)
        and change.keeps_wishes(today)
    }),
  )
  proved require kept_holds
}

// Who may ask a donor, and when.
fn guard_requests(before: State, after: State, edit tx: saved_state.Tx, today: Date) {
  (user_id, pacing) = (tx.user_id, before.settings.pacing)

  kept_asker = tx.keeps_rule(
    "only the donor's own volunteer opens a request",
    all_donors(before, after, (volunteer_id, change) => {
      not change.opens_request() or volunteer_id == user_id
    }),
  )
  proved require kept_asker

  kept_order = tx.keeps_rule(
    "a request opens only after thanks and an update, once it's welcome",
    all_donors(before, after, (_, change) => {
      not change.opens_request() or change.is_welcome_request(pacing, today)
    }),
  )
  proved require kept_order
}

// What the book has to keep about a donor, whoever changes them.
fn guard_records(before: State, after: State, edit tx: saved_state.Tx, today: Date) {
  user_id = tx.user_id

  kept_history = tx.keeps_rule(
    "an entry is never removed, moved or redated",
    all_donors(before, after, (_, change) => change.keeps_history()),
  )
  proved require kept_history

  kept_first_amounts = tx.keeps_rule(
    "a corrected gift keeps its first amount",
    all_donors(before, after, (_, change) => change.keeps_first_amounts()),
  )
  proved require kept_first_amounts

  kept_authors = tx.keeps_rule(
    "an entry is signed by whoever logs it or strikes it out",
    all_donors(before, after, (_, change) => change.is_signed_by(user_id)),
  )
  proved require kept_authors

  kept_dates = tx.keeps_rule(
    "no entry is dated in the future",
    all_donors(before, after, (_, change) => change.adds_nothing_after(today)),
  )
  proved require kept_dates

  kept_former_names = tx.keeps_rule(
    "a donor's former names are remembered",
    all_donors(before, after, (_, change) => change.remembers_names()),
  )
  proved require kept_former_names

  kept_clearing = tx.keeps_rule(
    "a detail that's cleared is remembered as cleared",
    all_donors(before, after, (_, change) => change.remembers_clearing()),
  )
  proved require kept_clearing
}

// Tests each donor that has changed. `rule` also gets the id of the volunteer that they had, if
// any.
fn all_donors(before: State, after: State, rule: fn(Text?, Change) -> Bool) -> Bool {
  after.donors.all_changes(before.donors, (_, was, now) => {
    volunteer_id = if was is some(row) and row.owner != nobody { some(row.owner) } else { none }
    rule(volunteer_id, Change { before: copy_of_donor(was), after: copy_of_donor(now) })
  })
}

// This shares the saved donor, so use it to read one. Drawing up a mailing counts each listed
// donor's gifts, and copies of all their notes might not fit in a request's memory.
fn donor_in(row: Private<SavedDonor>?) -> Frozen<Donor>? {
  stored = try row
  stored.read(private_rows.read_as(stored.owner))?.donor
}

// This copies the whole history, since a `Change` and the claims are about plain donors.
fn copy_of_donor(row: Private<SavedDonor>?) -> Donor? { (try donor_in(row)).value }

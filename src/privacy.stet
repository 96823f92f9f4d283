// Proves that a volunteer learns nothing of other people's donors, even by a count or a refusal.
// Nothing calls this code.
//
// Each function makes one call on two books, which may differ in any donors but the volunteer's
// own, and gets the same reply or refusal from both. A mutation also leaves the books alike, so the
// same goes for any run of calls. Add a function for each new export that takes a `User`.
import calls { Edit, Seen }
import time { Date }
import server/backend { Now, Tx, User }
import server/private_rows { Private }
import ../share/volunteers { nobody }
import ./access { card_for, cards_for }
import ./account { UserName }
import ./charity
import ./contacts { Contact, Reason }
import ./donor { Details, SavedDonor }
import ./donors
import ./gift_import { Preview }
import ./history { Note, Outcome }
import ./requests { Request }
import ./roles { is_coordinator }
import ./state { State }
import ./timeline { Line }

// This doesn't ask access.stet, or a mistake there would change the rule along with the code.
spec fn are_alike_for(user: User, one: State, other: State) -> Bool {
  not is_coordinator(user.role)
    and identical(one.settings, other.settings)
    and identical(one.names, other.names)
    and every id: Text {
      if one.is_volunteer_of(user.id, id) or other.is_volunteer_of(user.id, id) {
        identical(one.donors.row(id), other.donors.row(id))
      }
    }
}

type Reply<T, E> = sent(T) | refused(E)

fn reply<T, E>(call: fn() -> T fails E) -> Reply<T, E> {
  :sent(call() catch refusal { return :refused(refusal) })
}

// ## Queries

pub fn list_leaks_nothing(user: User, one: State, other: State, now: Now) -> ProofOnly<Bool>
    fails nothing {
  proved require are_alike_for(user, one, other)
  claim result

  proof cards_are_alike(user, one, other)
  first = reply(() => donors.list(user, one, now))
  second = reply(() => donors.list(user, other, now))
  proof_only(identical(first, second))
}

pub fn profile_leaks_nothing(
  user: User,
  one: State,
  other: State,
  now: Now,
  id: Text,
) -> ProofOnly<Bool> fails nothing {
  proved require are_alike_for(user, one, other)
  claim result

  first = reply(() => timeline.profile(user, one, now, id))
  second = reply(() => timeline.profile(user, other, now, id))
  proof_only(identical(first, second))
}

pub fn unthanked_leaks_nothing(user: User, one: State, other: State, id: Text) -> ProofOnly<Bool>
    fails nothing {
  proved require are_alike_for(user, one, other)
  claim result

  first = reply(() => contacts.unthanked(user, one, id))
  second = reply(() => contacts.unthanked(user, other, id))
  proof_only(identical(first, second))
}

pub fn other_queries_leak_nothing(user: User, one: State, other: State, now: Now) -> ProofOnly<Bool>
    fails nothing {
  proved require are_alike_for(user, one, other)
  claim result

  first = reply(
    () => (account.me(user, one), account.is_set_up(user, one), charity.current(user, one, now))
  )
  second = reply(
    () => (
      account.me(user, other),
      account.is_set_up(user, other),
      charity.current(user, other, now),
    )
  )
  proof_only(identical(first, second))
}

// ## Mutations

pub fn rename_leaks_nothing(
  user: User,
  edit one: State,
  edit other: State,
  typed: Edit<UserName>,
) -> ProofOnly<Bool> fails nothing {
  proved require are_alike_for(user, one, other)
  claim result

  first = reply(() => account.rename(user, edit one, typed))
  second = reply(() => account.rename(user, edit other, typed))
  proof_only(identical(first, second) and are_alike_for(user, one, other))
}

pub fn change_leaks_nothing(
  user: User,
  edit one: State,
  edit other: State,
  now: Now,
  id: Text,
  typed: Edit<Details>,
) -> ProofOnly<Bool> fails nothing {
  proved require are_alike_for(user, one, other)
  claim result

  first = reply(() => donors.change(user, edit one, now, id, typed))
  second = reply(() => donors.change(user, edit other, now, id, typed))
  proof_only(identical(first, second) and are_alike_for(user, one, other))
}

pub fn log_leaks_nothing(
  user: User,
  edit one: State,
  edit other: State,
  now: Now,
  id: Text,
  seen: Seen<Int>,
  reason: Reason,
  contact: Contact,
) -> ProofOnly<Bool> fails nothing {
  proved require are_alike_for(user, one, other)
  claim result

  first = reply(() => contacts.log(user, edit one, now, id, seen, reason, contact))
  second = reply(() => contacts.log(user, edit other, now, id, seen, reason, contact))
  proof_only(identical(first, second) and are_alike_for(user, one, other))
}

pub fn open_leaks_nothing(
  user: User,
  edit one: State,
  edit other: State,
  now: Now,
  id: Text,
  seen: Seen<Int>,
  request: Request,
) -> ProofOnly<Bool> fails nothing {
  proved require are_alike_for(user, one, other)
  claim result

  first = reply(() => requests.open(user, edit one, now, id, seen, request))
  second = reply(() => requests.open(user, edit other, now, id, seen, request))
  proof_only(identical(first, second) and are_alike_for(user, one, other))
}

pub fn close_leaks_nothing(
  user: User,
  edit one: State,
  edit other: State,
  now: Now,
  id: Text,
  asked: Date,
  outcome: Outcome,
  note: Note,
) -> ProofOnly<Bool> fails nothing {
  proved require are_alike_for(user, one, other)
  claim result

  first = reply(() => requests.close(user, edit one, now, id, asked, outcome, note))
  second = reply(() => requests.close(user, edit other, now, id, asked, outcome, note))
  proof_only(identical(first, second) and are_alike_for(user, one, other))
}

pub fn strike_leaks_nothing(
  user: User,
  edit one: State,
  edit other: State,
  now: Now,
  id: Text,
  seen: Seen<Line>,
) -> ProofOnly<Bool> fails nothing {
  proved require are_alike_for(user, one, other)
  claim result

  first = reply(() => timeline.strike(user, edit one, now, id, seen))
  second = reply(() => timeline.strike(user, edit other, now, id, seen))
  proof_only(identical(first, second) and are_alike_for(user, one, other))
}

pub fn import_leaks_nothing(
  user: User,
  edit one: State,
  edit other: State,
  edit tx: Tx,
  sheet: Text,
  seen: Seen<Preview>,
) -> ProofOnly<Bool> fails nothing {
  proved require are_alike_for(user, one, other)
  claim result

  first = reply(() => gift_import.save(user, edit one, edit tx, sheet, seen))
  second = reply(() => gift_import.save(user, edit other, edit tx, sheet, seen))
  proof_only(identical(first, second) and are_alike_for(user, one, other))
}

// ## Lemmas

spec fn is_own(user: User, stored: Private<SavedDonor>) -> Bool {
  stored.owner != nobody and stored.owner == user.id
}

spec fn own_rows(user: User, db: State) -> List<(Text, Private<SavedDonor>)> {
  db.donors.entries().filter(row => is_own(user, row.1))
}

// Both tables are in the order of their ids, so a volunteer's donors come in the same order.
proof fn cards_are_alike(user: User, one: State, other: State) {
  require are_alike_for(user, one, other)
  claim identical(cards_for(user, one.donors.entries()), cards_for(user, other.donors.entries()))

  only_own_rows_matter(user, one)
  only_own_rows_matter(user, other)
  same_members_sorted(own_rows(user, one), own_rows(user, other), (a, b) => a.0 < b.0)
}

proof fn only_own_rows_matter(user: User, db: State) {
  require not is_coordinator(user.role)
  claim identical(cards_for(user, db.donors.entries()), cards_for(user, own_rows(user, db)))
  claim own_rows(user, db).strictly_sorted((a, b) => a.0 < b.0)

  filter_flat_map(db.donors.entries(), row => is_own(user, row.1), row => card_for(user, row))
}

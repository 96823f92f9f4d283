// How much of a year's giving came from people who are still owed thanks or an update.
import fields
import time { Date }
import server/backend { Now, Staff, User }
import ./access { Card, cards_for }
import ./follow_up { was_thanked, was_updated }
import ./history { cents_given, Entry, Money }
import ./state { State }
import ./summary { summarize, Summary }

pub type Period = last_year | this_year

// A donor, with all that they gave in the year.
pub data Giver { summary: Summary, given: Money }

pub Giver is fields.Fields

// Some donors' giving, divided by what each of them is owed today.
pub data Split {
  total: Money,
  owed: Money,
  owed_thanks: Money,
  owed_update: Money,
  cared_for: Money,
  donor_count: Int,
  owed_count: Int,
}

pub data Share { volunteer_id: Text, volunteer: Text, split: Split }

pub Share is fields.Fields

pub data Overview { year: Int, split: Split, shares: List<Share>, owed: List<Giver> }

export query overview(staff: Staff, db: State, now: Now, period: Period) -> Overview {
  spec book = cards_for(User.of_staff(staff), db.donors.entries())
  claim if succeeds {
    db.settings.today(now).year - result.year == match period {
      :this_year => 0
      :last_year => 1
    }
  }

  claim if succeeds { is_split_of(result.split, stakes(book, result.year)) }
  claim if succeeds { are_shares_of(result.shares, stakes(book, result.year)) }
  claim if succeeds {
    identical(
      result.owed.map(stake_shown),
      stakes(book, result.year).filter(it => it.debt is not :nothing),
    )
  }

  (user, today) = (User.of_staff(staff), db.settings.today(now))
  year: Int = if period is :last_year { today.year - 1 } else { today.year }
  givers = givers_among(access.cards(db, user), db, user, year, today)
  Overview {
    year,
    split: split_of(givers),
    shares: shares_of(givers),
    owed: givers.filter(is_owed),
  }
}

fn givers_among(cards: [Card], db: State, user: User, year: Int, today: Date) -> List<Giver> {
  claim identical(result.map(stake_shown), stakes(cards, year))

  var givers = List<Giver>()
  for at, card in cards {
    invariant identical(givers.map(stake_shown), stakes(cards[..at], year))

    given = given_in(card.donor.history, year)
    if given > 0 {
      givers.push(Giver { summary: summarize(db, user, card, today), given })
    }
  }

  givers
}

fn given_in(entries: [Entry], year: Int) -> Money {
  claim result.units == cents_given(entries, year)

  entries.sum(entry => if entry.day.year == year { entry.given() } else { 0 })
}

fn is_owed(giver: Giver) -> Bool { giver.summary.step.is_owed() }

fn total_of(givers: [Giver]) -> Money { givers.sum(giver => giver.given) }

fn split_of(givers: [Giver]) -> Split {
  // Nobody's giving is left out, or counted twice.
  claim result.owed_thanks + result.owed_update == result.owed
  claim result.owed + result.cared_for == result.total
  claim is_split_of(result, givers.map(stake_shown))

  Split {
    total: total_of(givers),
    owed: total_of(givers.filter(is_owed)),
    owed_thanks: total_of(givers.filter(giver => giver.summary.step is :thank)),
    owed_update: total_of(givers.filter(giver => giver.summary.step is :update)),
    cared_for: total_of(givers.filter(giver => not is_owed(giver))),
    donor_count: givers.size,
    owed_count: givers.count(is_owed),
  }
}

// The donors who have no volunteer make up a share too.
fn shares_of(givers: [Giver]) -> List<Share> {
  claim are_shares_of(result, givers.map(stake_shown))

  names = Map.of(givers, giver => (giver.summary.volunteer_id, giver.summary.volunteer))
  names.map((volunteer_id, volunteer) => Share {
    volunteer_id,
    volunteer,
    split: split_for(volunteer_id, givers),
  })
}

fn split_for(volunteer_id: Str, givers: [Giver]) -> Split {
  claim is_split_of(result, givers.map(stake_shown).filter(it => it.volunteer_id == volunteer_id))

  theirs = givers.filter(giver => giver.summary.volunteer_id == volunteer_id)
  prove identical(
    theirs.map(stake_shown),
    givers.map(stake_shown).filter(it => it.volunteer_id == volunteer_id),
  )
  split_of(theirs)
}

// ## What the figures mean, which the code above is proved to follow

type Debt = thanks | update | nothing

// One donor's part in a year's giving.
spec data Stake { donor_id: Text, volunteer_id: Text, cents: Int, debt: Debt }

spec fn debt_to(entries: [Entry]) -> Debt {
  if was_updated(entries) { :nothing } else if was_thanked(entries) { :update } else { :thanks }
}

spec fn stake_of(card: Card, year: Int) -> Stake {
  Stake {
    donor_id: card.id,
    volunteer_id: card.volunteer_id,
    cents: cents_given(card.donor.history, year),
    debt: debt_to(card.donor.history),
  }
}

spec fn stakes(cards: [Card], year: Int) -> List<Stake> {
  cards.map(card => stake_of(card, year)).filter(it => it.cents > 0)
}

spec fn stake_shown(giver: Giver) -> Stake {
  Stake {
    donor_id: giver.summary.id,
    volunteer_id: giver.summary.volunteer_id,
    cents: giver.given.units,
    debt: match giver.summary.step {
      :thank => :thanks
      :update => :update
      else => :nothing
    },
  }
}

spec fn is_split_of(split: Split, among: [Stake]) -> Bool {
  split.total.units == among.sum(it => it.cents)
    and split.owed_thanks.units == cents_with(:thanks, among)
    and split.owed_update.units == cents_with(:update, among)
    and split.cared_for.units == cents_with(:nothing, among)
    and split.owed.units == split.owed_thanks.units + split.owed_update.units
    and split.donor_count == among.size
    and split.owed_count == among.count(it => it.debt is not :nothing)
}

spec fn cents_with(debt: Debt, among: [Stake]) -> Int {
  among.sum(it => if it.debt == debt { it.cents } else { 0 })
}

// Each volunteer whose donors gave has one share, which is the split of just those donors.
spec fn are_shares_of(shares: [Share], among: [Stake]) -> Bool {
  (every it in among {
    any share in shares { share.volunteer_id == it.volunteer_id }
  })
    and (every later in 0..shares.size {
      every at in 0..later { shares[at].volunteer_id != shares[later].volunteer_id }
    })
    and every share in shares {
      is_split_of(share.split, among.filter(it => it.volunteer_id == share.volunteer_id))
    }
}

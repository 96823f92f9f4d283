// How much of a year's giving came from people who are still owed thanks or an update.
import fields
import server/backend { Now, Staff, User }
import ./access
import ./history { Entry, Money }
import ./state { State }
import ./summary { summarize, Summary }

pub type Period = last_year | this_year

// A donor, with all that they gave in the year.
pub data Giver { summary: Summary, given: Money }

pub Giver is fields.Fields

// Some donors' giving, divided by what each of them is owed today.
pub data Split {
  total: Money,
  owed: Money,
  owed_thanks: Money,
  owed_update: Money,
  cared_for: Money,
  donor_count: Int,
  owed_count: Int,
}

pub data Share { volunteer_id: Text, volunteer: Text, split: Split }

pub Share is fields.Fields

pub data Overview { year: Int, split: Split, shares: List<Share>, owed: List<Giver> }

export query overview(staff: Staff, db: State, now: Now, period: Period) -> Overview {
  (user, today) = (User.of_staff(staff), db.settings.today(now))
  year: Int = if period is :last_year { today.year - 1 } else { today.year }
  var givers = List<Giver>()
  for card in access.cards(db, user) {
    given = given_in(card.donor.history, year)
    if given > 0 {
      givers.push(Giver { summary: summarize(db, user, card, today), given })
    }
  }

  Overview {
    year,
    split: split_of(givers),
    shares: shares_of(givers),
    owed: givers.filter(is_owed),
  }
}

fn given_in(entries: [Entry], year: Int) -> Money {
  entries.filter(entry => entry.day.year == year).sum(entry => entry.given())
}

fn is_owed(giver: Giver) -> Bool { giver.summary.step.is_owed() }

fn total_of(givers: [Giver]) -> Money { givers.sum(giver => giver.given) }

fn split_of(givers: [Giver]) -> Split {
  // Nobody's giving is left out, or counted twice.
  claim result.owed_thanks + result.owed_update == result.owed
  claim result.owed + result.cared_for == result.total

  Split {
    total: total_of(givers),
    owed: total_of(givers.filter(is_owed)),
    owed_thanks: total_of(givers.filter(giver => giver.summary.step is :thank)),
    owed_update: total_of(givers.filter(giver => giver.summary.step is :update)),
    cared_for: total_of(givers.filter(giver => not is_owed(giver))),
    donor_count: givers.size,
    owed_count: givers.count(is_owed),
  }
}

// The donors who have no volunteer make up a share too.
fn shares_of(givers: [Giver]) -> List<Share> {
  names = Map.of(givers, giver => (giver.summary.volunteer_id, giver.summary.volunteer))
  names.map((volunteer_id, volunteer) => Share {
    volunteer_id,
    volunteer,
    split: split_of(givers.filter(giver => giver.summary.volunteer_id == volunteer_id)),
  })
}

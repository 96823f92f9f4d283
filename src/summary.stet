// A donor in brief, as every list and form on the page shows them.
import fields
import time { Date }
import server/backend { User }
import ../share/searching
import ../share/volunteers { nobody }
import ./access { Card }
import ./account
import ./follow_up { follow_up, FollowUp }
import ./history { Money }
import ./standing { next_step, open_request, Step, welcome_day }
import ./state { State }

pub data Summary {
  key id: Text,
  name: Text,
  phone: Text,
  email: Text,
  volunteer_id: Text,
  volunteer: Text,
  step: Step,
  welcome_day: Date?,
  follow_up: FollowUp,
  asked: Date?,  // This is the day of the request that's open.
  latest_amount: Money?,
  latest_purpose: Text,
  gifts_recorded: Int,
  is_mine: Bool,
  search_alias: searching.Alias,  // Only the table's search reads this.
}

pub Summary is fields.Fields

pub fn summarize(db: State, user: User, card: Card, today: Date) -> Summary {
  claim result.id == card.id and result.volunteer_id == card.volunteer_id
  claim result.step == next_step(card.donor, db.settings.pacing, today)
  claim result.welcome_day == welcome_day(card.donor, db.settings.pacing, today)
  claim result.asked == open_request(card.donor.history)?.day
  claim result.gifts_recorded == card.donor.history.count(entry => entry.event is :gift(_))

  (details, entries) = (card.donor.details, card.donor.history)
  latest = history.latest_gift(entries)
  volunteer: Text = if card.volunteer_id == nobody {
    "Unassigned"
  } else {
    account.name_of(db, card.volunteer_id)
  }

  Summary {
    id: card.id,
    name: details.name,
    phone: details.phone,
    email: details.email,
    volunteer_id: card.volunteer_id,
    volunteer,
    step: next_step(card.donor, db.settings.pacing, today),
    welcome_day: welcome_day(card.donor, db.settings.pacing, today),
    follow_up: follow_up(entries),
    asked: open_request(entries)?.day,
    latest_amount: latest?.given(),
    latest_purpose: latest?.note else "",
    gifts_recorded: history.gifts_recorded(entries),
    is_mine: access.is_assigned(user, card),
    search_alias: searching.alias([details.name, details.phone, details.email, volunteer]),
  }
}

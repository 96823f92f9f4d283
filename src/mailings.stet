// Drawing up a mailing, and changing it while it's a draft.
import calls
import server/backend { Staff, Tx, User }
import ./access { Card }
import ./contacts { Reason, unthanked_latest_first }
import ./history { Entry, gifts_recorded, latest_gift }
import ./mailing { Figures, Listing, Mailing, Medium, Title }
import ./standing { next_step, Step }
import ./state { State }

pub fn find(db: State, id: Str) -> Mailing {
  db.mailings.get(id)
    else fail calls.not_found("That mailing isn't in the book. It may have been discarded.")
}

pub fn find_draft(db: State, id: Str) -> Mailing {
  found = find(db, id)
  if found.sent is not none { fail calls.invalid("This mailing has been logged already.") }
  found
}

export mutation draw_up(
  staff: Staff,
  edit db: State,
  edit tx: Tx,
  title: Title,
  reason: Reason,
  medium: Medium,
) -> Text {
  today = db.settings.today(tx.now)
  step: Step = if reason is :thanks { :thank } else { :update }
  owed = access.cards(db, User.of_staff(staff))
    .filter(card => next_step(card.donor, db.settings.pacing, today) == step)
  drafts = db.mailings.all()
    .to_list()
    .filter(((_, other)) => other.sent is none and other.reason == reason)
  listed = owed.filter(card => {
    (medium is :letter or not card.donor.details.email.is_blank())
      and not drafts.any(((draft_id, _)) => db.listings.has((draft_id, card.id)))
  })

  left_off_count = owed.size - listed.size
  if listed.is_empty() { fail calls.invalid(why_empty(left_off_count, medium)) }

  id = tx.new_id()
  db.mailings.insert(id, Mailing { title, reason, medium, drawn_up: today, left_off_count })
  for card in listed { db.listings.put((id, card.id), listing_for(card, reason)) }
  id
}

fn why_empty(left_off_count: Int, medium: Medium) -> Text {
  if left_off_count == 0 {
    return "The list would be empty, since that's nobody's next step."
  }

  cause: Text = if medium is :email {
    "on another draft, or having no email"
  } else {
    "on another draft"
  }

  "The list would be empty. It leaves off {left_off_count.with_noun("donor", "donors")} for being {cause}."
}

fn listing_for(card: Card, reason: Reason) -> Listing {
  entries = card.donor.history
  Listing { gifts_recorded: gifts_recorded(entries), figures: figures_for(entries, reason) }
}

fn figures_for(entries: [Entry], reason: Reason) -> Figures {
  var gifts = List<Entry>()
  if reason is :thanks {
    gifts = unthanked_latest_first(entries).map(at => entries[at])
  }

  if gifts.is_empty() {
    gifts.push(latest_gift(entries) else panic("only someone who has given is owed anything"))
  }

  Figures {
    count: gifts.size,
    total: gifts.sum(gift => gift.given()),
    latest: gifts[0].day,
    purpose: gifts[0].note,
  }
}

// Someone who is off the list already is no reason to refuse the rest.
export mutation take_off(_: Staff, edit db: State, id: Text, donor_ids: List<Text>) {
  _ = find_draft(db, id)
  for donor_id in donor_ids { db.listings.remove((id, donor_id)) }
}

export mutation discard(_: Staff, edit db: State, id: Text) {
  _ = find_draft(db, id)
  for key in db.listings.keys_in(:under(id)) { db.listings.remove(key) }
  db.mailings.remove(id)
}

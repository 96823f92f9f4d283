// The mailings, and each one's list, as a coordinator sees them.
import fields
import time { Date }
import server/backend { Staff, User }
import ../share/searching
import ./access
import ./account
import ./contacts { Reason }
import ./history { Entry }
import ./mailing { Figures, Listing, Mailing, Medium, Sent }
import ./mailings
import ./state { State }

pub data Heading {
  key id: Text,
  title: Text,
  reason: Reason,
  medium: Medium,
  drawn_up: Date,
  left_off_count: Int,
  listed_count: Int,
  sent: Date?,  // This is none for a draft.
  author: Text,
  struck_by: Text?,
}

pub Heading is fields.Fields

// Drafts come first, and then past mailings, each newest first.
export query all(_: Staff, db: State) -> List<Heading> {
  var drafts = List<Heading>(), past = List<(Sent, Heading)>()

  // Ids are in the order that the mailings were drawn up in.
  for (id, saved) in db.mailings.all().to_list() {
    heading = heading_of(db, id, saved)
    if saved.sent is some(sent) { past.push((sent, heading)) } else { drafts.push(heading) }
  }

  past.sort_by(((sent, _)) => (sent.day, sent.logged_at))
  drafts.reversed() + past.reversed().map(it => it.1)
}

fn heading_of(db: State, id: Str, saved: Mailing) -> Heading {
  Heading {
    id,
    title: saved.title,
    reason: saved.reason,
    medium: saved.medium,
    drawn_up: saved.drawn_up,
    left_off_count: saved.left_off_count,
    listed_count: db.listings.count_under(id),
    sent: saved.sent?.day,
    author: saved.sent.map(it => account.name_of(db, it.author_id)) else "",
    struck_by: saved.sent?.struck_by.map(user_id => account.name_of(db, user_id)),
  }
}

// What became of a donor on the list. On a draft, they're all just listed.
pub type Fate = listed | entered | struck_out | new_gift | out_of_turn

pub data Recipient {
  key id: Text,
  name: Text,
  email: Text,
  address: Text,
  figures: Figures,
  fate: Fate,
  search_alias: searching.Alias,  // Only the table's search reads this.
}

pub Recipient is fields.Fields

pub data Detail { heading: Heading, recipients: List<Recipient> }

export query detail(staff: Staff, db: State, id: Text) -> Detail {
  heading = heading_of(db, id, mailings.find(db, id))
  recipients = db.listings.all().under(id).to_list().map((((_, donor_id), listing)) => {
    donor = access.card(db, User.of_staff(staff), donor_id).donor
    details = donor.details
    Recipient {
      id: donor_id,
      name: details.name,
      email: details.email,
      address: details.address,
      figures: listing.figures,
      fate: if heading.sent is none { :listed } else { fate_of(id, listing, donor.history) },
      search_alias: searching.alias([details.name, details.email, details.address]),
    }
  })

  Detail { heading, recipients }
}

fn fate_of(id: Str, listing: Listing, entries: [Entry]) -> Fate {
  match listing.skipped {
    some(:new_gift) => :new_gift
    some(:out_of_turn) => :out_of_turn
    none => if entries.any(entry => entry.stands_from(id)) { :entered } else { :struck_out }
  }
}

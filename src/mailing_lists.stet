// The mailings, and each one's list, as a coordinator sees and downloads them.
import csv
import fields
import time { Date }
import extra/text_order
import server/backend { Staff, User }
import ../share/invisible
import ./access
import ./contacts { Reason }
import ./mailing { Figures, Mailing, Medium }
import ./mailings
import ./state { State }

pub data Heading {
  key id: Text,
  title: Text,
  reason: Reason,
  medium: Medium,
  drawn_up: Date,
  left_off_count: Int,
  listed_count: Int,
}

pub Heading is fields.Fields

// Ids sort by when they were made, so the newest comes first.
export query all(_: Staff, db: State) -> List<Heading> {
  db.mailings.all().reversed().to_list().map(((id, saved)) => heading_of(db, id, saved))
}

fn heading_of(db: State, id: Str, saved: Mailing) -> Heading {
  Heading {
    id,
    title: saved.title,
    reason: saved.reason,
    medium: saved.medium,
    drawn_up: saved.drawn_up,
    left_off_count: saved.left_off_count,
    listed_count: db.listings.count_under(id),
  }
}

pub data Recipient {
  key id: Text,
  name: Text,
  email: Text,
  address: Text,
  figures: Figures,
  search_alias: Text?,
}

pub Recipient is fields.Fields

pub data Detail { heading: Heading, recipients: List<Recipient> }

export query detail(staff: Staff, db: State, id: Text) -> Detail {
  heading = heading_of(db, id, mailings.find(db, id))
  var recipients = db.listings.all().under(id).to_list().map((((_, donor_id), listing)) => {
    details = access.card(db, User.of_staff(staff), donor_id).donor.details
    Recipient {
      id: donor_id,
      name: details.name,
      email: details.email,
      address: details.address,
      figures: listing.figures,
      search_alias: invisible.search_alias([details.name, details.email, details.address]),
    }
  })

  text_order.sort_by(edit recipients, it => it.name)
  Detail { heading, recipients }
}

// The list as CSV, for a mail merge.
export query sheet(staff: Staff, db: State, id: Text) -> Text {
  var writer =
    csv.Writer.for_people(',', [:words, :words, :words, :general, :general, :general, :words])
  writer.write_row(["Donor", "Email", "Address", "Gifts", "Total", "Latest", "Purpose"])
  for it in detail(staff, db, id).recipients {
    Figures { count, total, latest, purpose } = it.figures
    writer.write_row([it.name, it.email, it.address, "{count}", "{total}", "{latest}", purpose])
  }

  // Excel needs the byte-order mark to show accents.
  "\u{feff}{writer.take_text()}"
}

// What the book keeps about a mailing, which is one thank-you or update to many donors.
// mailing_rules.stet says how that may change.
import time { Date }
import ./contacts { Reason }
import ./history { Channel, Money, Note }

// A form shows the message that follows the `where`.
pub type Title = Text
  where not it.is_blank() and it.char_count() <= 100, "Enter a title of up to 100 characters."

pub type Medium = letter | email

pub table Medium.channel(self) -> Channel {
  :letter => :letter
  :email  => :email
}

pub data Mailing {
  title: Title,
  reason: Reason,
  medium: Medium,
  drawn_up: Date,
  left_off_count: Int,
  sent: Sent? = none,  // This is none for a draft.
}

// `struck_by` is the id of whoever struck out the whole mailing.
pub data Sent { day: Date, author_id: Text, logged_at: Moment, struck_by: Text? = none }

// Why a donor got no entry when a mailing was logged.
pub type Skip = new_gift | out_of_turn

// One donor's place on a mailing's list. `gifts_recorded` is how many they had at the drawing up.
pub data Listing { gifts_recorded: Int, figures: Figures, skipped: Skip? = none }

// What a letter can say of a donor's gifts. `latest` and `purpose` are one gift's.
pub data Figures { count: Int, total: Money, latest: Date, purpose: Note }

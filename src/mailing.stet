// What the book keeps about a mailing, which is one thank-you or update to many donors.
import time { Date }
import ./contacts { Reason }
import ./history { Money, Note }

// A form shows the message that follows the `where`.
pub type Title = Text
  where not it.is_blank() and it.char_count() <= 100, "Enter a title of up to 100 characters."

pub type Medium = letter | email

pub data Mailing {
  title: Title,
  reason: Reason,
  medium: Medium,
  drawn_up: Date,
  left_off_count: Int,
}

// One donor's place on a mailing's list. `gifts_recorded` is how many they had at the drawing up.
pub data Listing { gifts_recorded: Int, figures: Figures }

// What a letter can say of a donor's gifts. `latest` and `purpose` are one gift's.
pub data Figures { count: Int, total: Money, latest: Date, purpose: Note }

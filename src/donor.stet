// What the book keeps about one donor.
import time { Date }
import server/store
import ./history { Entry }

// A form shows the message that follows each `where`.
pub type DonorName = Text
  where not it.is_blank() and it.char_count() <= 100, "Enter a name of up to 100 characters."

pub type ContactLine = Text where it.char_count() <= 254, "Keep this to 254 characters."
pub type About = Text where it.char_count() <= 1_000, "Keep this to 1,000 characters."

// What a donor has said about being asked for money.
pub data Wishes { never_ask: Bool = false, not_before: Date? = none }

// Returns whether these hold a request back for as long as the `earlier` ones would have.
pub fn Wishes.keep(self, earlier: Wishes, today: Date) -> Bool {
  claim if result {
    every day: Date {
      if day >= today and earlier.forbid(day) { @forbid(day) }
    }
  }

  if earlier.never_ask and not @never_ask { return false }
  earliest = earlier.not_before else return true
  earliest <= today or (@not_before is some(day) and earliest <= day)
}

spec fn Wishes.forbid(self, day: Date) -> Bool { @never_ask or day < (@not_before else day) }

pub data Details {
  name: DonorName,
  phone: ContactLine = "",
  email: ContactLine = "",
  address: ContactLine = "",  // This is postal, and may have several lines.
  about: About = "",
  wishes: Wishes = Wishes {},
}

// Which details someone has ever cleared. No import fills those in, since the donor may have asked
// us to drop them.
pub data Cleared { phone: Bool = false, email: Bool = false, address: Bool = false }

pub fn Cleared.after(self, was: Details, now: Details) -> Cleared {
  Cleared {
    phone: @phone or is_clearing(was.phone, now.phone),
    email: @email or is_clearing(was.email, now.email),
    address: @address or is_clearing(was.address, now.address),
  }
}

fn is_clearing(was: Str, now: Str) -> Bool { not was.is_blank() and now.is_blank() }

// Says that these differ from the `earlier` ones only where a phone, email or address has been
// filled in that was blank, and hadn't been cleared.
pub spec fn Details.only_fill_in(self, earlier: Details, cleared: Cleared) -> Bool {
  identical(self, Details { ..earlier, phone: @phone, email: @email, address: @address })
    and is_kept_or_filled(earlier.phone, @phone, cleared.phone)
    and is_kept_or_filled(earlier.email, @email, cleared.email)
    and is_kept_or_filled(earlier.address, @address, cleared.address)
}

spec fn is_kept_or_filled(was: Text, now: Text, is_cleared: Bool) -> Bool {
  identical(now, was) or (was.is_blank() and not is_cleared and not now.is_blank())
}

// `former_names` has the name that they had before each rename, so that an old sheet finds them.
pub data Donor {
  details: Details,
  history: List<Entry> = [],
  former_names: List<DonorName> = [],
  cleared: Cleared = Cleared {},
}

// A donor's row. It's a pointer, so that a call can look at every donor without copying their
// histories, which may be larger than a request's memory.
pub data SavedDonor { donor: Frozen<Donor> }

pub fn SavedDonor.new(take donor: Donor) -> SavedDonor { SavedDonor { donor: Frozen.of(donor) } }

pub SavedDonor is store.Row {
  version = 2
  fn upgrade(take old: Donor) -> SavedDonor { SavedDonor(old) }
}

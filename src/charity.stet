// The charity's settings, which every user reads and a coordinator changes.
import calls { Edit }
import json { Json }
import time { Date }
import tzdata
import server/backend { Now, Staff, User }
import ./standing { Pacing }
import ./state { State }

pub type CharityName = Text
  where not it.is_blank() and it.char_count() <= 60, "Enter a name of up to 60 characters."

pub type Currency = Text
  where it.size == 3 and it.bytes.all(c => c is 'A'..='Z'),
    "Enter three capital letters, such as EUR."

pub data Settings {
  name: CharityName = "Our charity",
  currency: Currency = "USD",
  time_zone: Text = "UTC",
  pacing: Pacing = Pacing {},
}

// None of these is a secret.
pub Settings is Json

// The whole book goes by this date, wherever its users are.
pub fn Settings.today(self, now: Moment) -> Date {
  zone = tzdata.load(@time_zone) else panic("`save` only accepts a known time zone")
  zone.to_local(now).date
}

pub data Charity { settings: Settings, today: Date }

export query current(_: User, db: State, now: Now) -> Charity {
  Charity { settings: db.settings, today: db.settings.today(now) }
}

export query time_zones(_: Staff) -> List<Text> { tzdata.names() }

// allow(mass-assignment): a coordinator may set every field.
export mutation save(_: Staff, edit db: State, change: Edit<Settings>) -> Settings {
  settings = change.over(db.settings)
  if tzdata.load(settings.time_zone) is none {
    fail calls.invalid("Choose a time zone from the list.")
  }

  db.settings = settings
  settings
}

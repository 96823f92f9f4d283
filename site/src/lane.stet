// The donors who share a next step, with the oldest first.
import icons { Icon }
import locale
import time { Date, days_between }
import ../../src/charity { Charity }
import ../../src/standing { Step }
import ../../src/summary { Summary }
import ./errands { Errand, ErrandButton }
import ./phone_link { PhoneLink }
import ./words { money, step_icon, step_label, step_tone }

const cards_at_first = 5
const more_cards = 20

// `on.start` is given a donor's id, and what to log for them.
pub view Lane(step: Step, everyone: List<Summary>, ours: Charity, on.start: (Text, Errand)) {
  live queue =
    everyone.filter(donor => donor.step == step).sorted_by(donor => key_day(donor) else ours.today)
  var limit = cards_at_first

  <div
    class="lane {step_tone(step)}"
    role="region"
    aria-label={step_label(step)}
    data-step={step.name}
  >
    <div class="row">
      <span class="medal"><Icon name={step_icon(step)}/></span>
      <h2>{step_label(step)}</h2>
      <span class="count end">{@queue.size}</span>
    </div>
    if @queue.is_empty() { <p class="none muted">{empty_text(step)}</p> }
    for donor in @queue[..min(@limit, @queue.size)] {
      <DonorCard donor={donor} ours={ours} on.start={on.start((donor.id, value))}/>
    }
    if @queue.size > @limit {
      <button class="ghost small" on.click={@limit += more_cards}>
        "Show {min(more_cards, @queue.size - @limit)} more"
      </button>
    }
  </div>
}

view DonorCard(donor: Summary, ours: Charity, on.start: Errand) {
  <div class="card">
    <div class="who">
      <a href="/donors/{donor.id}">{donor.name}</a>
      if donor.latest_amount is some(amount) {
        <span class="number" title="Latest gift">{money(ours, amount)}</span>
      }
    </div>
    <small class="muted">
      {story(donor, ours.today)}
      if not donor.is_mine { " · {donor.volunteer}" }
    </small>
    if donor.step is :thank | :update {
      <small class="muted soonest">
        if donor.welcome_day is some(day) {
          "No request before {locale.date(day)}"
        } else {
          "Never to be asked"
        }
      </small>
    }
    <div class="row">
      <ErrandButton donor={donor} class="small" on.start={on.start(value)}/>
      if donor.step is :thank | :update and not donor.phone.is_blank() {
        <PhoneLink class="phone end" phone={donor.phone}/>
      }
    </div>
  </div>
}

// The day that matters most at a donor's step.
fn key_day(donor: Summary) -> Date? {
  match donor.step {
    :update => donor.follow_up.thanked
    :ask | :wait => donor.welcome_day
    :await_answer => donor.asked
    else => donor.follow_up.gave
  }
}

fn story(donor: Summary, today: Date) -> Text {
  day = key_day(donor) else return ""
  match donor.step {
    :update => "Thanked {ago(day, today)}"
    :ask => "Welcome since {locale.date(day)}"
    :wait => "Ask from {locale.date(day)}"
    :await_answer => "Asked {ago(day, today)}"
    else => "Gave {ago(day, today)}"
  }
}

fn ago(day: Date, today: Date) -> Text {
  match days_between(day, today) {
    0 => "today"
    1 => "yesterday"
    days if 1 < days < 100 => "{days} days ago"
    else => "on {locale.date(day)}"
  }
}

table empty_text(step: Step) -> Str {
  :thank        => "Every gift has been acknowledged."
  :update       => "Nobody is waiting for news."
  :ask          => "Nobody is ready to be asked."
  :await_answer => "No answer is awaited."
  _             => "Nobody is in their quiet time."
}

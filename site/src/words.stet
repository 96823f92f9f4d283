// How the page words and draws the book's values.
import icons { Icon }
import locale
import time { Date }
import ../../src/charity { Charity }
import ../../src/history { Money }
import ../../src/mailing_lists { Heading }
import ../../src/standing { Step }
import ../../src/summary { Summary }

// A whole amount is shown without its cents.
pub fn money(ours: Charity, amount: Money) -> Text {
  locale.money(
    amount,
    ours.settings.currency,
    decimals: if amount.units % 100 == 0 { 0 } else { 2 },
  )
}

pub fn latest_gift_text(donor: Summary, ours: Charity) -> Text {
  (some(amount), some(day)) =
    (donor.latest_amount, donor.follow_up.gave) else return "They haven't given yet."
  "Their latest gift was {gift_text(ours, amount, day, donor.latest_purpose)}."
}

pub fn gift_text(ours: Charity, amount: Money, day: Date, purpose: Str) -> Text {
  aside: Text = if purpose.is_blank() { "" } else { " ({purpose})" }
  "{money(ours, amount)} on {locale.date(day)}{aside}"
}

pub table step_label(step: Step) -> Str {
  :thank        => "Say thanks"
  :update       => "Share an update"
  :ask          => "Ready to ask"
  :await_answer => "Awaiting an answer"
  :wait         => "Quiet time"
  :never_ask    => "Don't ask"
  :await_gift   => "No gift yet"
}

pub table step_tone(step: Step) -> Literal {
  :thank  => "tone-thank"
  :update => "tone-update"
  :ask    => "tone-ask"
  _       => "tone-quiet"
}

pub table step_icon(step: Step) -> icons.Drawing {
  :thank        => icons.heart
  :update       => icons.sprout
  :ask          => icons.hand_heart
  :await_answer => icons.message_circle_more
  :wait         => icons.hourglass
  :never_ask    => icons.bell_off
  :await_gift   => icons.circle_dashed
}

pub view StepBadge(step: Step) {
  <span class="badge toned {step_tone(step)}">
    <Icon name={step_icon(step)}/>{step_label(step)}
  </span>
}

// When another request is welcome. While something is owed, that's only the best case.
pub fn welcome_text(donor: Summary, today: Date) -> Text {
  day = donor.welcome_day
    else return if donor.step is :await_gift {
      "After a first gift"
    } else {
      "Never, at their wish"
    }

  match donor.step {
    :ask => "Now"
    :wait => locale.date(day)
    :await_answer if day <= today => "Once they've answered"
    else => "{locale.date(day)} at the soonest"
  }
}

pub fn mailing_kind(heading: Heading) -> Text {
  what: Str = if heading.reason is :thanks { "Thank-you" } else { "Update" }
  "{what} by {heading.medium.name}"
}

pub fn tally_text(entered_count: Int, skipped_count: Int) -> Text {
  entered = "{entered_count.with_noun("donor", "donors")} got an entry"
  if skipped_count == 0 { return "{entered}." }
  "{entered}, and {skipped_count.with_noun("was", "were")} skipped."
}

pub view MailingBadge(heading: Heading) {
  if heading.sent is none {
    <span class="badge warning">"Draft"</span>
  } else if heading.struck_by is none {
    <span class="badge success">"Sent"</span>
  } else {
    <span class="badge">"Struck out"</span>
  }
}

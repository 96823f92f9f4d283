// The form that logs a thank-you or an update.
import calls
import widgets/toasts
import ../../src/charity { Charity }
import ../../src/contacts { Reason }
import ../../src/standing { Step }
import ../../src/summary { Summary }
import ./form_dialog { Buttons, DayField }
import ./words { gift_text, latest_gift_text }

pub view ContactForm(reason: Reason, donor: Summary, ours: Charity, on.close) {
  live decision = calls.deciding_on(donor.gifts_recorded)
  var gifts_at_first = donor.gifts_recorded

  <form
    key="{reason.name} {donor.id}"
    on.submit={
      step = await Server.contacts.log(donor.id, @decision.seen, reason, form)
      announce(reason, step)
      on.close()
    }
  >
    if reason is :thanks {
      <GiftsToThankFor donor={donor} ours={ours}/>
    } else {
      <p class="muted">{latest_gift_text(donor, ours)}</p>
    }
    if donor.gifts_recorded != @gifts_at_first {
      <p class="alert warning" role="alert">
        "Another gift has just been recorded. Does this cover it too?"
      </p>
    } else if reason is :update and donor.step is :thank {
      <p class="alert warning">
        "They haven't been thanked yet, so this update will be kept but won't count."
      </p>
    }
    <div class="pair">
      <label>
        "How"
        <select name="channel" value="call">
          <option value="call">"Phone call"</option>
          <option value="letter">"Letter or card"</option>
          <option value="email">"Email"</option>
          <option value="visit">"In person"</option>
        </select>
      </label>
      <DayField label="When" ours={ours}/>
    </div>
    <label>
      if reason is :update { "What did their gift do?" } else { "Anything to remember?" }
      <textarea name="note" required={reason is :update} autofocus></textarea>
    </label>
    <Buttons submit="Save" on.cancel={on.close()}/>
  </form>
}

view GiftsToThankFor(donor: Summary, ours: Charity) {
  live unthanked = Server.contacts.unthanked(donor.id)

  match @unthanked {
    none => <p class="muted">{@unthanked.failure?.message else "Looking up their gifts…"}</p>
    some(gifts) if gifts.listed.is_empty() => <p class="muted">{latest_gift_text(donor, ours)}</p>
    some(gifts) => <div class="unthanked">
      <p class="muted">"They haven't been thanked for:"</p>
      <ul>
        for gift in gifts.listed {
          <li>{gift_text(ours, gift.amount, gift.day, gift.purpose)}</li>
        }
      </ul>
      if gifts.more_count > 0 {
        <p class="muted">"And {gifts.more_count.with_noun("more gift", "more gifts")}."</p>
      }
    </div>
  }
}

// Someone who logs a contact out of turn mustn't go away thinking that it counted.
fn announce(reason: Reason, next: Step) {
  match (reason, next) {
    (_, :await_gift) => toasts.show(
      "Saved, but no gift of theirs is recorded yet, so it won't count. Log it again once one is.",
      kind: :warning,
      duration: 15s,
    )
    (:thanks, :thank) => toasts.show(
      "Saved, but it's dated before their latest gift, so thanks are still owed.",
      kind: :warning,
      duration: 15s,
    )
    (:update, :thank | :update) => toasts.show(
      "Saved, but it doesn't follow a thank-you, so an update is still owed.",
      kind: :warning,
      duration: 15s,
    )
    (:thanks, _) => toasts.show("The thank-you is logged.", kind: :success)
    (:update, _) => toasts.show("The update is logged.", kind: :success)
  }
}

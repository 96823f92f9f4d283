// The forms that open a request and close one.
import calls { Seen }
import locale
import widgets/toasts
import ../../src/charity { Charity }
import ../../src/requests
import ../../src/summary { Summary }
import ./form_dialog { Buttons }
import ./layout { Field }
import ./words { latest_gift_text }

pub view RequestForm(donor: Summary, ours: Charity, on.close) {
  // This doesn't follow the donor, so a gift blocks this form even after the page has heard of it.
  var gifts_seen = donor.gifts_recorded

  <form
    key="request {donor.id}"
    on.submit={
      // allow(unchecked-edit): no refresh changes gifts_seen.
      await Server.requests.open(donor.id, Seen.of(@gifts_seen), form)
      toasts.show("The request is open. Go ahead and ask.", kind: :success)
      on.close()
    }
  >
    <p class="muted">
      "{latest_gift_text(donor, ours)} Open the request before you ask, in case a new gift has come."
    </p>
    if donor.gifts_recorded != @gifts_seen {
      <p class="alert warning" role="alert">
        "Don't ask yet. Another gift has just been recorded."
      </p>
    }
    <Field
      label="Amount to ask for"
      hint="In {ours.settings.currency}. Leave it blank to let them choose."
      name="amount"
      inputmode="decimal"
      autocomplete="off"
    />
    <label>"What is it for?" <textarea name="note"></textarea></label>
    <Buttons submit="Open the request" on.cancel={on.close()}/>
  </form>
}

pub view AnswerForm(donor: Summary, on.close) {
  var asked = donor.asked

  day = @asked else return

  <form
    key="answer {donor.id}"
    on.submit={
      // allow(unchecked-edit): this adds an answer, and replaces nothing.
      await Server.requests.close(donor.id, day, form)
      toasts.show("The request is closed.", kind: :success)
      on.close()
    }
  >
    <p class="muted">
      "They were asked on {locale.date(day)}. If they said yes, leave the request open, and their gift will close it."
    </p>
    <label>
      "Their answer"
      <select name="outcome" value="declined">
        <option value="declined">"Not this time"</option>
        <option value="no_reply">"No reply"</option>
      </select>
    </label>
    <label>"Anything to remember?" <textarea name="note"></textarea></label>
    <Buttons submit="Close the request" on.cancel={on.close()}/>
  </form>
}

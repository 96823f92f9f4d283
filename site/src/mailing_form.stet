// The form that logs a mailing as sent.
import locale
import time { Date }
import widgets/toasts
import ../../src/charity { Charity }
import ../../src/mailing { Skip }
import ../../src/mailing_entries { Skipped, Tally }
import ../../src/mailing_lists { Heading }
import ./form_dialog { Buttons, FormDialog, today_for }
import ./layout { Field }
import ./words { tally_text }

pub view LogMailingDialog(heading: Heading, ours: Charity, on.close) {
  var day: Date? = today_for(ours)

  <FormDialog title="Log “{heading.title}” as sent" on.close={on.close()}>
    <form
      key={heading.id}
      on.submit={
        // allow(unchecked-edit): this only suggests today's date, and replaces nothing.
        tally = await Server.mailing_entries.log(heading.id, form)
        announce(tally)
        on.close()
      }
    >
      <Field label="Sent on" name="day" type="date" value={edit @day} required/>
      <label>
        if heading.reason is :update { "What did their gifts do?" } else { "Anything to remember?" }
        <textarea name="note" required={heading.reason is :update} autofocus></textarea>
      </label>
      if @day is some(day) { <ForecastText id={heading.id} day={day}/> }
      <Buttons submit="Log the mailing" on.cancel={on.close()}/>
    </form>
  </FormDialog>
}

view ForecastText(id: Text, day: Date) {
  live forecast = Server.mailing_entries.forecast(id, day)

  match @forecast {
    none => <p class="muted">{@forecast.failure?.message else "Checking the list…"}</p>
    some(it) => {
      <p role="status">"{it.entered_count.with_noun("donor", "donors")} would get an entry."</p>
      if it.no_address_count > 0 {
        <p class="alert warning">
          "{it.no_address_count.with_noun("of them has", "of them have")} no address, but would still get an entry."
        </p>
      }
      for why in Skip.all { <SkippedNames why={why} skipped={it.skipped}/> }
    }
  }
}

view SkippedNames(why: Skip, skipped: List<Skipped>) {
  live names = sorted_names(skipped.filter(it => it.why == why))

  if not @names.is_empty() {
    <div class="alert warning skipped">
      <strong>"{@names.size.with_commas()} would be skipped, since {explanation(why)}:"</strong>
      <p tabindex="0">{@names.join(" · ")}</p>
    </div>
  }
}

fn sorted_names(take skipped: List<Skipped>) -> List<Text> {
  locale.sort_by(edit skipped, it => it.name)
  skipped.map(it => it.name)
}

table explanation(why: Skip) -> Str {
  :new_gift    => "a gift of theirs was recorded after the drawing up"
  :out_of_turn => "the entry would be out of turn"
}

// The book may have changed since the form was drawn, so this says what really happened.
fn announce(tally: Tally) {
  text = "The mailing is logged. {tally_text(tally.entered_count, tally.skipped_count)}"
  if tally.skipped_count == 0 {
    toasts.show(text, kind: :success)
  } else {
    toasts.show(text, kind: :warning, duration: 15s)
  }
}

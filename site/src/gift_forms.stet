// The forms that record a gift and correct one.
import editing { Draft }
import icons { Icon }
import text_search
import widgets/combobox
import widgets/toasts
import ../../share/donor_names { name_key }
import ../../share/searching
import ../../src/charity { Charity }
import ../../src/donors
import ../../src/gifts
import ../../src/summary { Summary }
import ../../src/timeline { Correction }
import ./form_dialog { Buttons, DayField, FormDialog }
import ./layout { Field }

// With no `donor`, this asks who the gift is from.
pub view RecordGiftButton(donor: Summary? = none, ours: Charity, ...button) {
  var is_open = false

  <button on.click={@is_open = true} ...><Icon name={icons.gift}/>"Record a gift"</button>
  if @is_open {
    <GiftDialog donor={donor} ours={ours} on.close={@is_open = false}/>
  }
}

// Comparing names takes Unicode's tables, which the first screen shouldn't wait for.
lazy view GiftDialog(donor: Summary?, ours: Charity, on.close) {
  <FormDialog
    title={donor.map(it => "Record a gift from {it.name}") else "Record a new gift"}
    on.close={on.close()}
  >
    <form
      on.submit={
        // allow(unchecked-edit): this adds a gift, and replaces nothing.
        await Server.gifts.record(form)
        toasts.show("The gift is recorded. A thank-you comes next.", kind: :success)
        on.close()
      }
    >
      if donor is some(known) {
        <input type="hidden" name="donor_id" value={known.id}/>
      } else {
        <DonorField/>
      }
      <div class="pair">
        <Field
          label="Amount in {ours.settings.currency}"
          name="amount"
          inputmode="decimal"
          required
          autocomplete="off"
        />
        <DayField label="Received on" ours={ours}/>
      </div>
      <Field label="Purpose" hint="Say what it's for, if they named something." name="note"/>
      <Buttons submit="Record the gift" on.cancel={on.close()}/>
    </form>
  </FormDialog>
}

const max_suggestions = 50

view DonorField() {
  var typed = ""
  live everyone = Server.donors.list()
  live choices = @everyone.map(all => choices_of(all))
  live found = @choices.map(all => matches(all, @typed))

  <div class="field">
    // This goes above the field, since the open list covers what's below.
    if (@found?.size else 0) > max_suggestions {
      <small class="muted" role="status">
        "More donors match than the {max_suggestions} shown. Type more of the name."
      </small>
    }
    <label>
      "From"
      <combobox.SearchableSelect
        name="donor_id"
        options={@found.map(all => all[..min(max_suggestions, all.size)].list())}
        no_options="Nobody has that name. Add them under Donors first."
        placeholder="Start typing a name"
        required
        on.search={@typed = value}
      />
    </label>
  </div>
}

// These are worked out once, and not at each keystroke.
data Choice { option: combobox.Option, key: Text, searched: Text }

fn choices_of(everyone: [Summary]) -> List<Choice> {
  everyone.sorted_by(donor => donor.name).map(donor => Choice {
    option: combobox.Option { value: donor.id, label: donor.name },
    key: name_key(donor.name),
    searched: searching.plain_phrase(donor.name),
  })
}

// A donor whose whole name is typed comes first, since there's nothing more to type for them.
fn matches(choices: [Choice], typed: Str) -> List<combobox.Option> {
  (key, wanted) = (name_key(typed), searching.plain_phrase(typed))
  named = choices.filter(it => it.key == key)
  others = choices.filter(it => it.key != key and text_search.contains(it.searched, wanted))
  (named + others).map(it => it.option)
}

pub view CorrectionDialog(
  donor_id: Text,
  position: Int,
  saved: Correction,
  ours: Charity,
  on.close,
) {
  var draft = Draft.of(saved)

  <FormDialog title="Correct a gift" on.close={on.close()}>
    <form
      edits={edit @draft}
      key={position}
      on.submit={
        await Server.timeline.correct_gift(donor_id, position, form)
        on.close()
      }
    >
      <Field
        label="Amount in {ours.settings.currency}"
        value={edit @draft.amount}
        inputmode="decimal"
        required
      />
      <Field label="Purpose" value={edit @draft.note}/>
      <p class="muted">"If its date or its donor is wrong, strike it out and record it again."</p>
      <Buttons submit="Save" on.cancel={on.close()}/>
    </form>
  </FormDialog>
}

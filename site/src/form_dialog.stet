// What the forms that open in a dialog share.
import locale
import time { Date }
import widgets/dialog
import ../../src/charity { Charity }
import ./layout { Field }

// A stray click outside doesn't close this, since someone may be typing a long note.
pub view FormDialog(title: Str, on.close, children: view()) {
  <dialog.AlertDialog aria-label={title} class="form-dialog" on.close={on.close()}>
    <h2>{title}</h2>
    children()
  </dialog.AlertDialog>
}

pub view Buttons(submit: Str, on.cancel) {
  <footer>
    <button type="button" on.click={on.cancel()}>"Cancel"</button>
    <button class="primary">{submit}</button>
  </footer>
}

// A field named `day`, which starts as today.
pub view DayField(label: Str, ours: Charity) {
  var today = today_for(ours)

  <Field label={label} name="day" type="date" value={@today} required/>
}

// The server's answer may be from yesterday, if the screen has been open overnight.
pub fn today_for(ours: Charity) -> Date {
  locale.local_date(Clock.now(), zone: ours.settings.time_zone) else ours.today
}

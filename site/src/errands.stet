// The things that a volunteer logs, and the button that offers the proper one.
import ../../share/volunteers { nobody }
import ../../src/charity { Charity }
import ../../src/standing { Step }
import ../../src/summary { Summary }
import ./contact_form { ContactForm }
import ./form_dialog { FormDialog }
import ./request_forms { AnswerForm, RequestForm }

pub table Errand | label: Str {
  thanks         | "Log a thank-you"
  update         | "Log an update"
  request        | "Open a request"
  answer         | "Log an answer"
}

pub table proper_errand(step: Step, is_mine: Bool) -> Errand? {
  :thank        | _    => some(:thanks)
  :update       | _    => some(:update)
  :ask          | true => some(:request)
  :await_answer | _    => some(:answer)
  _             | _    => none
}

pub view ErrandButton(donor: Summary, on.start: Errand, ...button) {
  if proper_errand(donor.step, donor.is_mine) is some(errand) {
    <button aria-label="{errand.label} for {donor.name}" on.click={on.start(errand)} ...>
      {errand.label}
    </button>
  } else if donor.step is :ask {
    <small class="muted">
      if donor.volunteer_id == nobody {
        "They need a volunteer first."
      } else {
        "Only {donor.volunteer} can ask."
      }
    </small>
  }
}

// This stays open if the donor's step changes behind it, so that nothing that's typed is lost.
pub view ErrandDialog(errand: Errand, donor: Summary, ours: Charity, on.close) {
  <FormDialog title="{errand.label} for {donor.name}" on.close={on.close()}>
    match errand {
      :thanks => <ContactForm reason={:thanks} donor={donor} ours={ours} on.close={on.close()}/>
      :update => <ContactForm reason={:update} donor={donor} ours={ours} on.close={on.close()}/>
      :request => <RequestForm donor={donor} ours={ours} on.close={on.close()}/>
      :answer => <AnswerForm donor={donor} on.close={on.close()}/>
    }
  </FormDialog>
}

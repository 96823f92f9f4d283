// The forms for who a donor is, and who looks after them.
import calls
import editing { Draft }
import router
import widgets/toasts
import ../../share/volunteers { nobody }
import ../../src/donor { Details }
import ../../src/donors { Assignment }
import ../../src/people
import ../../src/summary { Summary }
import ./form_dialog { Buttons, FormDialog }
import ./layout { Field }

pub view NewDonorDialog(on.close) {
  var draft = Draft<Details>.blank()

  <FormDialog title="Add a donor" on.close={on.close()}>
    <form
      edits={edit @draft}
      key="new donor"
      on.submit={
        id = await Server.donors.add(form)
        router.push("/donors/{id}")
      }
    >
      <DetailsFields details={edit @draft} may_rename={true}/>
      <VolunteerField/>
      <Buttons submit="Add to the book" on.cancel={on.close()}/>
    </form>
  </FormDialog>
}

pub view EditDonorDialog(id: Text, details: Details, may_rename: Bool, on.close) {
  var draft = Draft.of(details)

  <FormDialog title="Details of {details.name}" on.close={on.close()}>
    <form
      edits={edit @draft}
      key={id}
      on.submit={
        await Server.donors.change(id, form)
        on.close()
      }
    >
      <DetailsFields details={edit @draft} may_rename={may_rename}/>
      <Field
        label="No request before"
        hint="Fill this in if they've named a time."
        type="date"
        value={edit @draft.wishes.not_before}
      />
      <label>
        <input type="checkbox" checked={edit @draft.wishes.never_ask}/>
        "They never want to be asked for money"
      </label>
      <Buttons submit="Save" on.cancel={on.close()}/>
    </form>
  </FormDialog>
}

view DetailsFields(edit details: Draft<Details>, may_rename: Bool) {
  <Field
    label="Name"
    value={edit @details.name}
    required
    readonly={not may_rename}
    autocomplete="off"
  />
  <div class="pair">
    <Field label="Phone" type="tel" value={edit @details.phone} autocomplete="off"/>
    <Field label="Email" type="email" value={edit @details.email} autocomplete="off"/>
  </div>
  <label>
    "Address"
    <textarea value={edit @details.address} autocomplete="off"></textarea>
  </label>
  <label>
    "Good to know"
    <textarea
      value={edit @details.about}
      placeholder="What they care about, and when to call"
    ></textarea>
  </label>
}

// `on.close` says whether the donors were assigned.
pub view AssignDialog(chosen: List<Summary>, on.close: Bool) {
  live only = if chosen.size == 1 { chosen.first() } else { none }
  live who = @only?.name else "{chosen.size} donors"
  live decision = calls.deciding_on(chosen.map(it => Assignment {
    donor_id: it.id,
    volunteer_id: it.volunteer_id,
  }))

  <FormDialog title="Assign {@who}" on.close={on.close(false)}>
    <form
      on.submit={
        await Server.donors.assign(@decision.seen, form)
        toasts.show("The assignment is saved.", kind: :success)
        on.close(true)
      }
    >
      <VolunteerField current={@only?.volunteer_id else nobody}/>
      <p class="muted">
        "Only their own volunteer can open a request. Other volunteers won't see them."
      </p>
      <Buttons submit="Assign" on.cancel={on.close(false)}/>
    </form>
  </FormDialog>
}

view VolunteerField(current: Str = nobody) {
  live team = Server.people.list()

  if @team is some(team) {
    <label>
      "Their volunteer"
      <select name="volunteer_id" value={current}>
        <option value={nobody}>"Nobody yet"</option>
        for person in team if not person.is_disabled {
          <option value={person.id}>{person.name}</option>
        }
      </select>
    </label>
  }
}

// The first screen sorts the user's donors by their next proper step.
import locale
import ../../src/account
import ../../src/charity
import ../../src/donors
import ../../src/standing { Step }
import ../../src/summary { Summary }
import ./errands { Errand, ErrandDialog }
import ./form_dialog { FormDialog }
import ./gift_forms { RecordGiftButton }
import ./lane { Lane }
import ./layout { Shell }
import ./overview_screen { OwedBanner }

const to_do: List<Step> = [:thank, :update, :ask]
const to_wait_for: List<Step> = [:await_answer, :wait]

view NextStepsScreen(edit volunteer: Text = "all") at "/" in Shell {
  live me = await Server.account.me()
  live ours = await Server.charity.current()
  live everyone = await Server.donors.list()
  live theirs = @everyone.filter(donor => donor.volunteer_id == @volunteer)

  // If the chosen volunteer has no donors left, empty lanes would suggest that nobody is owed.
  live shown = if @theirs.is_empty() { @everyone } else { @theirs }

  // The dialog belongs to the screen, since a donor's card goes when they change lanes.
  var started: (Text, Errand)? = none

  <title>"Next steps"</title>
  <main class="flow">
    <header>
      <hgroup><h1>"Next steps"</h1><p>{locale.date(@ours.today, :full)}</p></hgroup>
      if @me.role is :coordinator and not @everyone.is_empty() {
        <VolunteerChoice everyone={@everyone} chosen={edit @volunteer}/>
        <RecordGiftButton ours={@ours} class="primary"/>
      }
    </header>
    if @me.role is :coordinator and @theirs.is_empty() { <OwedBanner ours={@ours}/> }
    if not @everyone.is_empty() {
      for i, steps in [to_do, to_wait_for] key i {
        <div class="lanes">
          for step in steps key step {
            <Lane step={step} everyone={@shown} ours={@ours} on.start={@started = value}/>
          }
        </div>
      }
    } else if @me.role is :coordinator {
      <GettingStarted/>
    } else {
      <p class="empty">
        "You have no donors yet. They'll appear here once your coordinator assigns some."
      </p>
    }
  </main>
  if @started is some((id, errand)) {
    if @everyone.first_where(it => it.id == id) is some(donor) {
      <ErrandDialog key={id} errand={errand} donor={donor} ours={@ours} on.close={@started = none}/>
    } else {
      <FormDialog title="That donor has just been taken off your list" on.close={@started = none}>
        <button on.click={@started = none}>"Close"</button>
      </FormDialog>
    }
  }
}

view VolunteerChoice(everyone: List<Summary>, edit chosen: Text) {
  live names = Map.of(everyone.sorted_by(it => it.volunteer), it => (it.volunteer_id, it.volunteer))

  <select
    aria-label="Whose donors"
    style.width="auto"
    value={if @names.has(@chosen) { @chosen } else { "all" }}
    on.change={@chosen = value}
  >
    <option value="all">"All volunteers"</option>
    for id, name in @names key id { <option value={id}>{name}</option> }
  </select>
}

view GettingStarted() {
  <div class="card stack getting-started">
    <h2>"Your book is empty. Here's how to begin."</h2>
    <ol>
      <li><a href="/settings">"Name your charity"</a>", and choose its currency and time zone."</li>
      <li>
        <a href="/account">"Give your own name"</a>
        ", and "
        <a href="/people">"invite your volunteers"</a>"."
      </li>
      <li><a href="/donors">"Add your donors"</a>", and assign each to a volunteer."</li>
      <li><a href="/gifts">"Record their gifts"</a>", starting with last year's."</li>
    </ol>
  </div>
}

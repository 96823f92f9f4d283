// Where a coordinator sets up the book.
import editing { Draft }
import widgets/toasts
import ../../src/charity
import ./layout { Field, Shell }

view SettingsScreen() at "/settings" in Shell {
  live ours = await Server.charity.current()
  live zones = await Server.charity.time_zones()
  var draft = Draft.of(@ours.settings)

  <title>"Settings"</title>
  <main class="flow narrow">
    <h1>"Settings"</h1>
    <form
      class="card"
      edits={edit @draft}
      key="settings"
      on.submit={
        await Server.charity.save(form)
        toasts.show("The settings are saved.", kind: :success)
      }
    >
      <h2>"Your charity"</h2>
      <Field label="Name" value={edit @draft.name} required/>
      <div class="pair">
        <Field
          label="Currency"
          hint="Changing it converts no amounts."
          value={edit @draft.currency}
          required
        />
        <label>
          "Time zone"
          <select value={edit @draft.time_zone}>
            for zone in @zones { <option value={zone}>{zone.replace("_", " ")}</option> }
          </select>
        </label>
      </div>
      <h2>"Quiet time before a request"</h2>
      <div class="pair">
        <Field
          label="Days after the update"
          hint="This keeps the news from feeling like a pitch."
          inputmode="numeric"
          value={edit @draft.pacing.after_update}
          required
        />
        <Field
          label="Days between requests"
          hint="They count from each request, and from each no."
          inputmode="numeric"
          value={edit @draft.pacing.between_requests}
          required
        />
      </div>
      <footer><button class="primary">"Save settings"</button></footer>
    </form>
  </main>
}

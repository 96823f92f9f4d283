// A user's own account.
import editing { Draft }
import widgets/toasts
import ../../src/account
import ./layout { Field, Shell }

view AccountScreen() at "/account" in Shell {
  live me = await Server.account.me()
  var name = Draft.of(@me.name)

  <title>"Your account"</title>
  <main class="flow narrow">
    <h1>"Your account"</h1>
    <form
      class="card"
      edits={edit @name}
      key="name"
      on.submit={
        await Server.account.rename(form)
        toasts.show("Your name is saved.", kind: :success)
      }
    >
      <Field
        label="Your name"
        hint="It's shown beside all that you log."
        value={edit @name}
        required
      />
      <footer><button>"Save name"</button></footer>
    </form>
    <PasswordForm/>
  </main>
}

view PasswordForm() {
  <form
    class="card"
    on.submit={
      await Server.account.change_password(form)
      form.reset()
      toasts.show("Your password has been changed.", kind: :success)
    }
  >
    <Field
      label="Current password"
      name="old_password"
      type="password"
      required
      autocomplete="current-password"
    />
    <Field
      label="New password"
      name="new_password"
      type="password"
      required
      autocomplete="new-password"
    />
    <footer><button>"Change password"</button></footer>
  </form>
}

// Signing in, which loads the page afresh at the same address.
import icons { Icon }
import ../../src/account
import ./layout { Field }

pub view Welcome() {
  live is_set_up = Server.account.is_set_up()

  <main class="welcome">
    <div class="stack">
      <h1>"Thank before you ask"</h1>
      <p class="muted">"A donor book that keeps things in their proper order."</p>
      <ol>
        <li>
          <span class="medal tone-thank"><Icon name={icons.heart}/></span>
          "Say thank you for the gift."
        </li>
        <li>
          <span class="medal tone-update"><Icon name={icons.sprout}/></span>"Tell them what it did."
        </li>
        <li>
          <span class="medal tone-ask"><Icon name={icons.hand_heart}/></span>"Only then, ask again."
        </li>
      </ol>
    </div>
    if @is_set_up == false {
      <div class="card sign-in">
        <h2>"This book has no coordinator yet"</h2>
        <p>
          "To add the first one, start the server again with the settings ADMIN_EMAIL and ADMIN_PASSWORD."
        </p>
      </div>
    } else {
      <SignInForm/>
    }
  </main>
}

view SignInForm() {
  <form class="card sign-in" on.submit={await Server.account.sign_in(form)}>
    <h2>"Welcome back"</h2>
    <Field label="Email" name="email" type="email" required autocomplete="username"/>
    <Field
      label="Password"
      name="password"
      type="password"
      required
      autocomplete="current-password"
    />
    <button class="primary">"Sign in"</button>
    // This loads a new page, so that SignInAgain doesn't stay over it.
    <a href="/forgot-password" rel="external">"Forgot your password?"</a>
    <small class="muted">"New here? Ask your coordinator for an invitation."</small>
  </form>
}

// For a session that ends while a screen is open. The same member signs in with no reload.
pub view SignInAgain() {
  // Escape does nothing, since there's no screen to go back to.
  <dialog aria-label="Sign in again" class="sign-in-again" on.cancel={}>
    <SignInForm/>

    // This follows the form so that it doesn't get the focus, where a typed space would press it.
    <div class="row">
      <p>"Your session has ended."</p>
      <button class="end" on.click={Nav.reload()}>"Continue as a visitor"</button>
    </div>
  </dialog>
}

// Every donor that the user may see.
import ../../src/donors
import ./layout { Layout }

view DonorsScreen() at "/" in Layout {
  live everyone = await Server.donors.list()

  <header>
    <h1>"Donors"</h1>
    <button on.click={Server.sign_out("/")}>"Sign out"</button>
  </header>
  <ul class="list">
    for donor in @everyone { <li>{donor.name}</li> }
  </ul>
}

// Every donor that the user may see.
import ../../src/donors
import ./layout { Shell }

view DonorsScreen() at "/" in Shell {
  live everyone = await Server.donors.list()

  <main class="flow">
    <h1>"Donors"</h1>
    <ul class="list">
      for donor in @everyone { <li>{donor.name}</li> }
    </ul>
  </main>
}

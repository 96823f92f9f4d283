import server/scenarios { TestClient }
import ./account { coordinator, volunteer }
import ./history { date }
import ./main { play }

pub fn change_settings(client: TestClient, settings: Settings) {
  saved = client.send(Server.charity.current()).settings
  _ = client.send(Server.charity.save(Edit.of(saved, settings)))
}

test "today is the date in the charity's time zone" with scenarios {
  play(() => {
    cora = coordinator()
    expect cora.send(Server.charity.current()).today == date("2027-03-01")
    change_settings(cora, Settings { time_zone: "Pacific/Honolulu" })
    expect cora.send(Server.charity.current()).today == date("2027-02-28")
    expect change_settings(cora, Settings { time_zone: "Mars/Olympus" }) fails e
      and e.message == "Choose a time zone from the list."
  })
}

test "a volunteer can't change the settings" with scenarios {
  play(() => {
    hurried = Settings { pacing: Pacing { after_update: 0 } }
    expect change_settings(volunteer("ann"), hurried) fails e and e.kind is :forbidden
  })
}

import test_tabs { css }
import server/scenarios { TestClient }
import ./account { coordinator, volunteer }
import ./history { date }
import ./main { play }

pub fn change_settings(client: TestClient, settings: Settings) {
  saved = client.send(Server.charity.current()).settings
  _ = client.send(Server.charity.save(Edit.of(saved, settings)))
}

test "today is the date in the charity's time zone" with scenarios {
  play(() => {
    cora = coordinator()
    expect cora.send(Server.charity.current()).today == date("2027-03-01")
    change_settings(cora, Settings { time_zone: "Pacific/Honolulu" })
    expect cora.send(Server.charity.current()).today == date("2027-02-28")
    expect change_settings(cora, Settings { time_zone: "Mars/Olympus" }) fails e
      and e.message == "Choose a time zone from the list."
  })
}

test "a volunteer can't change the settings" with scenarios {
  play(() => {
    hurried = Settings { pacing: Pacing { after_update: 0 } }
    expect change_settings(volunteer("ann"), hurried) fails e and e.kind is :forbidden
  })
}

test "a coordinator changes the settings, and a mistake is explained" with scenarios, test_tabs {
  play(() => {
    cora = coordinator()
    tab = cora.open_tab("/settings")
    tab.type("Name", "Harbor Pantry")
    tab.type("Currency", "euro")
    tab.type("Time zone", "Europe/Dublin")
    tab.type("Days after the update", "7")
    tab.type("Days between requests", "60")
    tab.click("Save settings")
    expect tab.is_visible("Enter three capital letters, such as EUR.")

    tab.type("Currency", "EUR")
    tab.click("Save settings")
    expect tab.texts(css(".brand")) == ["Harbor Pantry"]
    expect cora.send(Server.charity.current()).settings == Settings {
      name: "Harbor Pantry",
      currency: "EUR",
      time_zone: "Europe/Dublin",
      pacing: Pacing { after_update: 7, between_requests: 60 },
    }
  })
}

// Scenes run the real main on a simulated network, disk and clock.
import test_tabs { open_tab }
import server/scenarios
import ./books { busy_book }  // This is for use in `stet eval`.

// Starts the server and runs a scene.
pub fn play(scene: fn()) {
  settings: [Str] = [
    "ADMIN_EMAIL=admin@example.com",
    "ADMIN_PASSWORD=a-password",
    "SMTP={scenarios.mail_relay_address("smtp")}",
    "MAIL_FROM=app@example.com",
    "SITE_URL=https://app.example",
  ]

  scenarios.run(main, settings: settings, scene)
}

test "a server with no settings starts, and says how to add a coordinator"
    with scenarios, test_tabs {
  scenarios.run(main, () => {
    expect open_tab("/").is_visible("This book has no coordinator yet")
  })
}

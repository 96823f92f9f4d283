// The example in README.md, step by step. If this has to change, so does that.
import test_tabs { BrowserTab, css, open_tab }
import server/scenarios { becomes_true, checkpoint }
import ../account { mailed_code, sign_in_by_form }
import ../main { play }
import ./reading { rows, says }

with scenarios, test_tabs

const sheet = """
  Donor,Date,Amount,Purpose
  Ruth Miller,2026-11-01,100,Winter coats
  Sam Lee,2026-12-01,40,
  Sam Lee,2026-12-15,10,
  """

// Returns Ann's window, once she has signed in.
fn invite_ann(office: BrowserTab) -> BrowserTab {
  since = checkpoint()
  office.click("Team")
  office.click("Invite someone")
  office.type("Their name", "Ann")
  office.type("Their email", "ann@example.com")
  office.click("Invite")

  home = open_tab("/reset#{mailed_code("ann", since)}", browser: "private")
  home.type("Password", "8 chars.")
  home.click("Set password")
  home.click("Sign in with it")
  sign_in_by_form(home, "ann", "8 chars.")
  home
}

fn has_ruth_under(home: BrowserTab, lane: Str) -> Bool {
  home.texts(css("[aria-label='{lane}'] .who a")) == ["Ruth Miller"]
}

test "a newcomer follows the example from an empty book to a request" {
  play(() => {
    office = open_tab("/")
    sign_in_by_form(office, "admin", "a-password")
    home = invite_ann(office)

    office.add_file("gifts.csv", "text/csv", sheet)
    office.click("Gifts")
    office.click("Import")
    office.type("Choose a file", "gifts.csv")
    expect says(office, "This adds 3 gifts, worth $150.")
    office.click("Import these gifts")
    office.type("Year", "2026")
    expect rows(office).size == 3

    office.click("Donors")
    office.click("Select Ruth Miller")
    office.click("Assign 1 donor")
    office.type("Their volunteer", "Ann")
    office.click("Assign")

    expect becomes_true(15s, () => has_ruth_under(home, "Say thanks"))
    home.click(css("button", text: "Log a thank-you"))
    home.type("When", "2026-11-05")
    home.click("Save")
    expect has_ruth_under(home, "Share an update")

    home.click(css("button", text: "Log an update"))
    home.type("When", "2026-12-01")
    home.type("What did their gift do?", "It bought two coats.")
    home.click("Save")
    expect has_ruth_under(home, "Ready to ask")

    home.click(css("button", text: "Open a request"))
    home.click("Open the request")
    expect has_ruth_under(home, "Awaiting an answer")

    office.click("What we owe")
    expect office.texts(css(".figure p")) == [
      "$50 of 2026's giving came from people who are still owed thanks or an update.",
      "That's 33% of $150, and 1 of 2 donors.",
    ]
    expect rows(office, "#owed") == ["Sam Lee | Say thanks | Unassigned | $50"]
  })
}

import test_tabs { css }
import server/scenarios
import ./account { volunteer, signed_in }
import ./main { play }

test "a new donor is listed for a coordinator, and for nobody else" with scenarios, test_tabs {
  play(() => {
    admin = signed_in("admin")
    _ = admin.send(Server.donors.add(Details { name: "Ruth" }))
    expect admin.open_tab("/").texts(css("li")) == ["Ruth"]
    expect volunteer("ann").send(Server.donors.list()).is_empty()
  })
}

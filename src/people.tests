import calls { Seen }
import tasks
import test_tabs { css }
import server/scenarios { TestClient, anonymous, becomes_true, checkpoint, wait }
import ../share/volunteers { nobody }
import ./account { mailed_code, signed_in }
import ./books { busy_book }
import ./donors { add_donor, Assignment, summary_of }
import ./main { play }
import ./people
import ./reset
import ./roles { Role }

// Returns someone whom the admin has invited, and their account's id.
pub fn invited(name: Str, role: Role = :volunteer) -> (TestClient, Text) {
  (admin, since) = (signed_in("admin"), checkpoint())
  admin.send(Server.people.invite(name, "{name}@example.com", role))
  anonymous().send(Server.reset.set_password(mailed_code(name, since), "a-password"))
  (signed_in(name), id_of(admin, name))
}

fn id_of(staff: TestClient, name: Str) -> Text {
  everyone = staff.send(Server.people.list())
  copy (everyone.first_where(it => it.email == "{name}@example.com") else panic("not listed")).id
}

test "a coordinator invites another, demotes them, and disables them" with scenarios, test_tabs {
  play(() => {
    (office, since) = (signed_in("admin").open_tab("/account"), checkpoint())
    office.click("Team")
    office.click("Invite someone")
    office.type("Their name", "ann")
    office.type("Their email", "ann@example.com")
    office.type("Their role", "coordinator")
    office.click("Invite")
    anonymous().send(Server.reset.set_password(mailed_code("ann", since), "a-password"))

    ann = signed_in("ann")
    expect ann.send(Server.people.list()).size == 2
    office.click("Change ann@example.com")
    office.click("Make a volunteer")
    expect ann.send(Server.people.list()) fails e and e.kind is :forbidden
    office.click("Change ann@example.com")
    office.click("Disable their account")
    office.click("Disable")
    expect ann.send(Server.people.list()) fails e and e.kind is :signed_out
  })
}

test "a volunteer can't invite anyone, give a role or disable an account" with scenarios {
  play(() => {
    ((ann, ann_id), (_, bo_id)) = (invited("ann"), invited("bo"))
    for call in [
      Server.people.invite("cy", "cy@example.com", :volunteer),
      Server.people.set_role(ann_id, :coordinator),
      Server.people.set_disabled(bo_id, true),
      Server.people.shut_out(bo_id),
    ] {
      expect ann.send(call) fails e and e.kind is :forbidden
    }
  })
}

test "a coordinator can disable another, even the first, but not themselves" with scenarios {
  play(() => {
    ((ann, ann_id), first) = (invited("ann", :coordinator), signed_in("admin"))
    ann.send(Server.people.set_disabled(id_of(ann, "admin"), true))
    expect first.send(Server.people.list()) fails e and e.kind is :signed_out
    expect ann.send(Server.people.set_disabled(ann_id, true)) fails e and e.kind is :forbidden
    expect ann.send(Server.people.shut_out(ann_id)) fails e and e.kind is :forbidden
  })
}

test "the donors of a volunteer who leaves need a new one" with scenarios, test_tabs {
  play(() => {
    cora = busy_book().0
    tab = cora.open_tab("/people")
    expect tab.texts(css("li .number")) == ["0 donors", "4 donors", "3 donors"]
    tab.click("Change Bo@example.com")
    tab.click("Disable their account")
    tab.click("Disable")
    expect tab.texts(css("li .number")) == ["0 donors", "4 donors", "0 donors"]
    expect tab.has_text(css(".alert"), "4 donors have no volunteer.")
    tab.click("Assign them")
    expect tab.texts(css(".row-link")) == ["Uma", "Vic", "Wes", "Yuri"]
  })
}

test "enabling an account doesn't give its donors back" with scenarios {
  play(() => {
    (cora, (_, bo_id)) = (signed_in("admin"), invited("bo"))
    sam = add_donor(cora, "Sam", bo_id)
    for is_disabled in [true, false] { cora.send(Server.people.set_disabled(bo_id, is_disabled)) }
    expect signed_in("bo").send(Server.donors.list()).is_empty()
    expect summary_of(cora, sam).volunteer == "Unassigned"
  })
}

test "a donor isn't left with someone who is disabled just as they're assigned" with scenarios {
  play(() => {
    (cora, (_, bo_id)) = (signed_in("admin"), invited("bo"))
    sam = add_donor(cora, "Sam")
    seen: List<Assignment> = [Assignment { donor_id: sam, volunteer_id: nobody }]
    racers = [Server.donors.assign(Seen.of(seen), bo_id), Server.people.set_disabled(bo_id, true)]
    simulate(only: [], () => {
      _ = tasks.map_index(2, at => cora.post_call(racers[at]))
      expect summary_of(cora, sam).volunteer == "Unassigned"
    })
  })
}

test "nobody joins by a withdrawn invitation, or by asking for a password" with scenarios {
  play(() => {
    (cora, at_first) = (signed_in("admin"), checkpoint())
    cora.send(Server.people.invite("cy", "cy@example.com", :volunteer))
    code = mailed_code("cy", at_first)
    cora.send(Server.people.withdraw(id_of(cora, "cy")))
    expect anonymous().send(Server.reset.set_password(code, "a-password")) fails e
      and e.kind is :invalid

    since = checkpoint()
    anonymous().send(Server.reset.send_link("cy@example.com"))
    wait(1m)
    expect since.outgoing_calls("MAIL cy@example.com").is_empty()
    expect cora.send(Server.people.list()).size == 1
  })
}

test "an invitation is sent again, and withdrawing it frees the invitee's donors"
    with scenarios, test_tabs {
  play(() => {
    (cora, at_first) = (signed_in("admin"), checkpoint())
    cora.send(Server.people.invite("cy", "cy@example.com", :volunteer))
    first_code = mailed_code("cy", at_first)
    sam = add_donor(cora, "Sam", id_of(cora, "cy"))

    (tab, since) = (cora.open_tab("/people"), checkpoint())
    tab.click("Change cy@example.com")
    tab.click("Send a new link")
    expect mailed_code("cy", since) != first_code
    tab.click("Change cy@example.com")
    tab.click("Withdraw the invitation")
    tab.click("Withdraw")
    expect summary_of(cora, sam).volunteer == "Unassigned"
  })
}

test "a new link from an old screen doesn't bring back a withdrawn invitation"
    with scenarios, test_tabs {
  play(() => {
    cora = signed_in("admin")
    cora.send(Server.people.invite("cy", "cy@example.com", :coordinator))
    tab = cora.open_tab("/people")
    tab.click("Change cy@example.com")
    tab.set_network(:late_request(5s))
    tab.click("Send a new link")
    cora.send(Server.people.withdraw(id_of(cora, "cy")))
    wait(20s)
    expect cora.send(Server.people.list()).map(it => it.email) == ["admin@example.com"]
    expect tab.has_text(css("body"), "That invitation has been accepted or withdrawn.")
  })
}

// Returns the highest rank with which someone can get in, or could by their link.
fn rank_of(staff: TestClient, name: Str) -> Int {
  listed = staff.send(Server.people.list()).first_where(it => it.email == "{name}@example.com")
  if listed is some(person) and not person.is_disabled { person.role.rank() } else { -1 }
}

test "no late press on a coordinator's row gives back access that they've lost since"
    with scenarios, test_tabs {
  set_time_limit(2m)
  play(() => {
    (cora, has_joined) = (signed_in("admin"), each(false, true))
    if has_joined {
      _ = invited("cy", :coordinator)
    } else {
      cora.send(Server.people.invite("cy", "cy@example.com", :coordinator))
    }

    (id, tab) = (id_of(cora, "cy"), cora.open_tab("/people"))
    tab.click("Change cy@example.com")
    labels = tab.texts(css("[role=menuitem]"))
    expect labels.size == if has_joined { 2 } else { 3 }

    tab.set_network(:late_request(5s))
    tab.click(labels[each(0..labels.size)])
    for verb in ["Withdraw", "Disable"] {
      if tab.is_visible(verb) { tab.click(verb) }
    }

    leaving = if has_joined {
      Server.people.set_disabled(id, true)
    } else {
      Server.people.withdraw(id)
    }

    cora.send(each(leaving, Server.people.set_role(id, :volunteer)))
    rank = rank_of(cora, "cy")
    wait(20s)
    expect rank_of(cora, "cy") <= rank
  })
}

// test/large_leaver.py has the real reasons why that change can fail.
test "someone is shut out, even if the change that unassigns their donors can't be saved"
    with scenarios, test_tabs {
  play(() => {
    (cora, _, bo) = busy_book()
    tab = cora.open_tab("/people")
    tab.click("Change Bo@example.com")
    tab.click("Disable their account")
    tab.set_network(:lost_request(1_000), only: "set_disabled")
    tab.click("Disable")
    expect becomes_true(1m, () => tab.has_text(css("body"), "Reassign any that they still have."))
    expect bo.send(Server.donors.list()) fails e and e.kind is :signed_out
    expect tab.texts(css("li .number")) == ["0 donors", "4 donors", "3 donors"]

    cora.send(Server.people.set_disabled(id_of(cora, "Bo"), false))
    expect signed_in("Bo").send(Server.donors.list()).is_empty()
  })
}

test "of two coordinators who remove each other at once, one is left" with scenarios {
  play(() => {
    ((ann, ann_id), cora) = (invited("ann", :coordinator), signed_in("admin"))
    (pair, targets) = ([cora, copy ann], [ann_id, id_of(ann, "admin")])
    way = each(0..3)
    simulate(only: [], () => {
      replies = tasks.map_index(2, at => pair[at].post_call(match way {
        0 => Server.people.set_role(targets[at], :volunteer)
        1 => Server.people.set_disabled(targets[at], true)
        else => Server.people.shut_out(targets[at])
      }))

      expect replies.count(reply => reply.status() < 300) == 1
    })
  })
}

import test_tabs
import server/scenarios { TestClient, anonymous }
import ./account { coordinator }
import ./books { small_charity }
import ./main { play }
import ./people { invited }
import ./timeline

with scenarios, test_tabs

pub fn add_donor(cora: TestClient, name: Str, volunteer_id: Str = nobody) -> Text {
  cora.send(Server.donors.add(Details { name }, volunteer_id))
}

pub fn summary_of(client: TestClient, id: Str) -> Summary {
  client.send(Server.donors.list()).first_where(it => it.id == id) else panic("they aren't listed")
}

pub fn assign_to(cora: TestClient, ids: List<Text>, volunteer_id: Str) {
  seen = ids.map(id => Assignment { donor_id: id, volunteer_id: summary_of(cora, id).volunteer_id })
  cora.send(Server.donors.assign(Seen.of(seen), volunteer_id))
}

pub fn details_of(client: TestClient, id: Str) -> Details {
  client.send(Server.timeline.profile(id)).details
}

pub fn edit_details(client: TestClient, id: Str, make_edit: fn(edit Details)) {
  was = details_of(client, id)
  var now = copy was
  make_edit(edit now)
  _ = client.send(Server.donors.change(id, Edit.of(was, now)))
}

pub fn rename(cora: TestClient, id: Str, name: Str) {
  edit_details(cora, id, it => { it.name = name })
}

pub fn set_address(client: TestClient, id: Str, address: Str) {
  edit_details(client, id, it => { it.address = address })
}

// This edits one field on the donor's screen, as a person would.
pub fn retype(client: TestClient, id: Str, label: Str, text: Str) {
  tab = client.open_tab("/donors/{id}")
  tab.click("Edit details")
  tab.type(label, text)
  tab.click("Save")
  tab.close()
}

pub fn names(client: TestClient) -> List<Text> {
  client.send(Server.donors.list()).map(it => it.name)
}

// Returns each donor's name, phone, email and address.
pub fn contact_lines(cora: TestClient) -> List<Text> {
  cora.send(Server.donors.list()).map(donor => {
    it = details_of(cora, donor.id)
    "{it.name}|{it.phone}|{it.email}|{it.address}"
  })
}

test "a volunteer sees only their own donors, and a visitor sees none" {
  play(() => {
    ((cora, ann, ruth), (bo, bo_id)) = (small_charity(), invited("Bo"))
    sam = add_donor(cora, "Sam")
    expect names(cora) == ["Ruth", "Sam"] and names(ann) == ["Ruth"] and names(bo).is_empty()
    expect names(anonymous()) fails e and e.kind is :signed_out

    seen: List<Assignment> = [Assignment { donor_id: sam, volunteer_id: nobody }]
    expect bo.send(Server.donors.assign(Seen.of(seen), bo_id)) fails e and e.kind is :forbidden
    assign_to(cora, [ruth, sam], bo_id)
    expect names(ann).is_empty() and names(bo) == ["Ruth", "Sam"]
  })
}

test "a volunteer notes their donor's wishes, but can't rename them" {
  play(() => {
    (cora, ann, ruth) = small_charity()
    was = Details { name: "Ruth" }
    renaming = Server.donors.change(ruth, Edit.of(was, Details { name: "Rue" }))
    expect ann.send(renaming) fails e
      and e.message == "Only a coordinator can change a donor's name."

    noting = Server.donors.change(ruth, Edit.of(was, Details {
      ..was,
      wishes: Wishes { never_ask: true },
    }))

    expect invited("Bo").0.send(noting) fails e and e.kind is :not_found
    expect ann.send(noting).wishes.never_ask

    // Cora's form is from before that, so saving it would forget the wish.
    expect cora.send(renaming) fails e and e.code == "changed_elsewhere"
  })
}

test "a donor can't be given to someone who has left or doesn't exist" {
  play(() => {
    ((cora, _, ruth), (_, bo_id)) = (small_charity(), invited("Bo"))
    cora.send(Server.people.set_disabled(bo_id, true))
    for id in [bo_id, "made-up"] {
      expect assign_to(cora, [ruth], id) fails e and e.message.contains("no longer on the team")
      expect add_donor(cora, "Sam", id) fails e and e.message.contains("no longer on the team")
    }
  })
}

test "only a coordinator adds or removes a donor" {
  play(() => {
    (cora, ann, ruth) = small_charity()
    expect add_donor(ann, "Sam") fails e and e.kind is :forbidden
    expect ann.send(Server.donors.remove(ruth)) fails e
      and e.message == "You don't have permission to do that."
    cora.send(Server.donors.remove(ruth))
    expect names(cora).is_empty()
  })
}

test "an assignment from an old screen doesn't undo a newer one" {
  play(() => {
    (cora, (_, ann_id), (_, bo_id)) = (coordinator(), invited("Ann"), invited("Bo"))
    sam = add_donor(cora, "Sam")
    seen: List<Assignment> = [Assignment { donor_id: sam, volunteer_id: nobody }]
    cora.send(Server.donors.assign(Seen.of(seen), ann_id))
    expect cora.send(Server.donors.assign(Seen.of(seen), bo_id)) fails e
      and e.message.contains("has just changed this assignment")
    expect summary_of(cora, sam).volunteer == "Ann"
  })
}

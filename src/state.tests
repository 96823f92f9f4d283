// These tests break each rule in `State.rules` on purpose. The mutations never do, so nothing else
// would notice if a rule were weakened or removed.
import ./donor { Cleared, Details, DonorName, Wishes }
import ./history { Amount, answer, date, Entry, gift, request, struck, thanks, update }

const cared_for: List<Entry> = [gift("2027-01-05"), thanks("2027-01-06"), update("2027-01-10")]
const long_ago: List<Entry> = [gift("2026-01-05"), thanks("2026-01-06"), update("2026-01-10")]
const today = "2027-03-01"

fn ruth(history: List<Entry>) -> Donor { Donor { details: Details { name: "Ruth" }, history } }

fn row_of(owner: Str, donor: Donor) -> Private<SavedDonor> { Private(owner, SavedDonor(donor)) }

// Returns whether the rules let `user_id` make this edit. Cora is the coordinator, and the book has
// one donor, Ruth, who is assigned to Ann.
fn is_allowed(user_id: Str, history: List<Entry> = cared_for, make_edit: fn(edit State)) -> Bool {
  var before = State {}
  before.donors.insert("ruth", row_of("ann", ruth(history)))
  var after = copy before
  make_edit(edit after)
  passes_rules(user_id, before, after)
}

fn may_edit(before: State, user_id: Str = "cora", make_edit: fn(edit State)) -> Bool {
  var after = copy before
  make_edit(edit after)
  passes_rules(user_id, before, after)
}

fn passes_rules(user_id: Str, before: State, after: State) -> Bool {
  role: Role = if user_id == "cora" { :coordinator } else { :volunteer }
  var tx = saved_state.fake_tx(user_id, date(today).start_of_day(), role.rank())
  saved_state.run_rules(before, after, edit tx)
  tx.broken_rule is none
}

fn may_rewrite(user_id: Str, was: List<Entry>, now: List<Entry>) -> Bool {
  is_allowed(user_id, was, book => book.donors.put("ruth", row_of("ann", ruth(now))))
}

fn may_add(user_id: Str, added: List<Entry>, to: List<Entry> = cared_for) -> Bool {
  may_rewrite(user_id, to, to + added.map(entry => Entry { ..entry, author_id: user_id }))
}

test "only a coordinator sets someone else's name" {
  expect is_allowed(each("ann", "cora"), book => book.names.put("ann", "Ann"))
  expect not is_allowed("bo", book => book.names.put("ann", "Ann"))
}

test "only a coordinator changes the settings" {
  expect is_allowed("cora", book => { book.settings.pacing.after_update = 0 })
  expect not is_allowed("ann", book => { book.settings.pacing.after_update = 0 })
}

test "only a coordinator adds, removes or assigns a donor" {
  user_id = each("ann", "bo", "cora")
  may = user_id == "cora"
  expect may == is_allowed(user_id, book => book.donors.put("new", row_of(user_id, ruth([]))))
  expect may == is_allowed(user_id, [], book => book.donors.remove("ruth"))
  expect may == is_allowed(user_id, book => book.donors.put("ruth", row_of("bo", ruth(cared_for))))
}

test "a volunteer changes only their own donors, and never a name or a gift" {
  expect may_add(each("ann", "cora"), [update(today)])
  expect not may_add(each("bo", ""), [update(today)])
  expect may_add("cora", [gift(today)]) and not may_add("ann", [gift(today)])
  expect not may_rewrite(
    "ann",
    [gift(today)],
    [each(struck(gift(today)), gift(today, 5), corrected(50, 5))],
  )

  expect not may_rename("ann", "Rue", ["Ruth"])
}

fn may_rename(user_id: Str, name: Text, former_names: List<DonorName>) -> Bool {
  renamed = Donor { details: Details { name }, history: cared_for, former_names }
  is_allowed(user_id, book => book.donors.put("ruth", row_of("ann", renamed)))
}

test "a donor's former names are remembered, and none is made up" {
  expect may_rename("cora", "Rue", ["Ruth"])
  expect not may_rename("cora", "Rue", []) and not may_rename("cora", "Rue", ["Sam"])
  expect not may_rename(each("ann", "cora"), "Ruth", ["Sam"])

  newcomer = row_of("ann", Donor { details: Details { name: "Sam" }, former_names: ["Tess"] })
  expect not is_allowed("cora", book => book.donors.put("sam", newcomer))
}

fn may_become(was: Donor, now: Donor) -> Bool {
  var before = State {}
  before.donors.insert("ruth", row_of("ann", was))
  may_edit(before, book => book.donors.put("ruth", row_of("ann", now)))
}

test "a detail that's cleared is remembered, and no other is" {
  blank = Details { name: "Ruth" }
  (typed, cleared) = each(
    (Details { ..blank, phone: "555 0101" }, Cleared { phone: true }),
    (Details { ..blank, email: "ruth@example.org" }, Cleared { email: true }),
    (Details { ..blank, address: "2 Oak Rd" }, Cleared { address: true }),
  )
  marked = Donor { details: blank, cleared }
  expect may_become(Donor { details: typed }, marked)
  expect may_become(marked, Donor { details: typed, cleared })
  expect not may_become(Donor { details: typed }, Donor { details: blank })
  expect not may_become(Donor { details: blank }, marked)
  expect not may_become(marked, Donor { details: each(blank, typed) })
  expect not may_edit(State {}, book => book.donors.put("ruth", row_of("ann", marked)))
}

test "a volunteer strikes out only what they logged, and a coordinator anything" {
  (user_id, author_id) = (each("ann", "cora"), each("ann", "bo", "cora"))
  entry = Entry { ..each(thanks(today), update(today), request(today), answer(today)), author_id }
  expect may_rewrite(user_id, [entry], [Entry { ..entry, struck_by: user_id }])
    == (user_id == "cora" or (author_id == "ann" and entry.event is not :answer(_)))
}

fn may_strike(user_id: Str, history: List<Entry>, at: Int) -> Bool {
  var changed = copy history
  changed[at].struck_by = user_id
  may_rewrite(user_id, history, changed)
}

test "only a coordinator strikes out a request that's closed, or from an earlier day" {
  asked = request(today)
  for past in [
    [request("2027-02-28")].list(),
    [asked, answer(today, each(:declined, :no_reply))],
    [asked, gift(today)],
    [asked, answer(today), asked],
  ] {
    expect may_strike("cora", past, 0) and not may_strike("ann", past, 0)
  }

  expect may_strike("ann", [asked, answer(today), asked], 2)
  expect may_strike("ann", [asked, gift("2027-02-28")], 0)
}

fn may_change_wishes(user_id: Str, was: Wishes, now: Wishes) -> Bool {
  var before = State {}
  before.donors.insert("ruth", wishing(was))
  var after = copy before
  after.donors.put("ruth", wishing(now))
  passes_rules(user_id, before, after)
}

fn wishing(wishes: Wishes) -> Private<SavedDonor> {
  row_of("ann", Donor { details: Details { name: "Ruth", wishes } })
}

test "only a coordinator takes back a wish that's in force" {
  (no_wish, never_ask) = (Wishes {}, Wishes { never_ask: true })
  (soon, later) =
    (Wishes { not_before: date("2027-03-02") }, Wishes { not_before: date("2027-03-03") })
  for (weaker, stronger) in [(no_wish, never_ask), (no_wish, soon), (soon, later)] {
    expect may_change_wishes("ann", weaker, stronger)
    expect may_change_wishes("cora", stronger, weaker)
    expect not may_change_wishes("ann", stronger, weaker)
  }

  expect not may_change_wishes("ann", soon, never_ask)
  expect may_change_wishes("ann", Wishes { not_before: date(today) }, no_wish)
}

test "only the donor's own volunteer opens a request" {
  expect may_add("ann", [request(today)])
  expect not may_add(each("bo", "cora", ""), [request(today)])
}

test "a request opens only after thanks and an update, once it's welcome" {
  expect not may_add("ann", [request(today)], to: cared_for[..each(0..3)])
  expect not may_add("ann", [request(today)], to: cared_for + [gift("2026-01-01")])
  expect not may_add("ann", [request(today)], to: cared_for[..2] + [update("2027-02-16")])
  expect may_add("ann", [request(today)], to: cared_for[..2] + [update("2027-02-15")])
}

test "no request opens while one is open, or too soon after it" {
  expect not may_add("ann", [request(today)], to: long_ago + [request("2026-02-01")])
  expect not may_add("ann", [request(today)], to: long_ago + [request("2026-12-02"), answer(today)])
  expect may_add("ann", [request(today)], to: long_ago + [request("2026-12-01"), answer(today)])
}

test "no request opens too soon after a no" {
  asked = long_ago + [request("2026-02-01")]
  expect not may_add("ann", [request(today)], to: asked + [answer("2026-12-02", :declined)])
  expect may_add("ann", [request(today)], to: asked + [answer("2026-12-01", :declined)])
}

test "a request can't be doubled, backdated or saved along with another change" {
  expect not may_add("ann", [request(today), request(today)])
  expect not may_add("ann", [request("2027-02-28")])
  expect not may_rewrite("ann", cared_for, cared_for[..2] + [struck(cared_for[2]), request(today)])
}

test "an entry is never removed, redated, turned into another or brought back" {
  thanked = thanks("2027-01-06")
  expect may_rewrite("ann", [thanked], [struck(thanked)])
  expect may_rewrite("cora", [gift(today)], [corrected(50, 5)])
  expect not may_rewrite("cora", [thanked], [])
  expect not may_rewrite("cora", [thanked], [each(thanks("2027-01-07"), request("2027-01-06"))])
  expect not may_rewrite("cora", [struck(thanked)], [thanked])
  expect not is_allowed("cora", book => book.donors.remove("ruth"))
  expect is_allowed("cora", [struck(thanked)], book => book.donors.remove("ruth"))
}

fn corrected(first: Amount, now: Amount) -> Entry {
  Entry { ..gift(today, now), first_amount: first }
}

test "a gift keeps its first amount, however often it's corrected" {
  expect may_rewrite("cora", [gift(today, 50)], [corrected(50, 5)])
  expect may_rewrite("cora", [corrected(50, 5)], [each(corrected(50, 7), gift(today, 50))])
  expect not may_rewrite(
    "cora",
    [gift(today, 50)],
    [each(gift(today, 5), corrected(9, 5), corrected(9, 50))],
  )
  expect not may_rewrite("cora", [corrected(50, 5)], [each(gift(today, 5), corrected(5, 7))])
  expect not may_rewrite("cora", [thanks(today)], [Entry { ..thanks(today), first_amount: 5 }])
  expect not may_add("cora", [corrected(50, 5)])
}

test "an entry is signed by whoever logs it or strikes it out, and isn't dated in the future" {
  expect not may_rewrite("cora", [], [thanks(today)])
  expect not may_rewrite("cora", [thanks(today)], [struck(thanks(today))])
  expect not may_add("cora", [gift("2027-03-02")])
}

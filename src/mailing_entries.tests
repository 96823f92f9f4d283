import tasks
import test_tabs
import server/scenarios { TestClient, kill, start }
import ./account { coordinator }
import ./books { steps, winter_book, WinterBook }
import ./contacts { thank }
import ./donors { assign_to, edit_details, rename, summary_of }
import ./gift_import { import_sheet }
import ./gifts { give }
import ./giving
import ./history { date }
import ./mailing_lists { Fate }
import ./mailings { download, draft, listed_names, sheet_rows }
import ./main { play }
import ./people { invited }
import ./requests { ask }
import ./timeline { correct, Line, line_of, strike_out }

with scenarios, test_tabs

pub fn post(cora: TestClient, id: Str, day: Str = "2027-03-01", note: Note = "") -> Tally {
  cora.send(Server.mailing_entries.log(id, date(day), note))
}

fn fates(cora: TestClient, id: Str) -> List<Fate> {
  recipients = cora.send(Server.mailing_lists.detail(id)).recipients
  recipients.sorted_by(it => it.name).map(it => it.fate)
}

// Returns the entries that the donor has had from mailings.
fn mailed(client: TestClient, donor_id: Str) -> List<Line> {
  client.send(Server.timeline.profile(donor_id)).lines.filter(line => line.mailing is not none)
}

test "a draft outlasts a restart, and skips a donor whose gift was recorded since" {
  play(() => {
    book = winter_book()
    WinterBook { cora, ann, ruth, tess, .. } = book
    id = draft(cora, :thanks, :email)
    _ = draft(cora, :thanks, :letter)
    kill()
    start([])
    give(cora, tess, "2026-01-02", 5)
    expect sheet_rows(cora, id)[1] == "Tess,tess@example.org,,1,100.00,2026-06-01,"

    expect post(cora, id) == Tally { entered_count: 1, skipped_count: 1 }
    expect fates(cora, id) == [:entered, :new_gift] and mailed(cora, tess).is_empty()
    expect mailed(ann, ruth).map(it => (it.event, it.day, it.author, it.mailing))
      == [(:thanks(:email), date("2027-03-01"), "Cora", some("Winter thanks"))]
    expect steps(book) == [:update, :thank, :thank, :update]

    split = cora.send(Server.giving.overview(:last_year)).split
    expect split.total == 645 and split.owed_thanks == 105 and split.owed_update == 540
    expect sheet_rows(cora, draft(cora, :thanks, :email))
      == ["Tess,tess@example.org,,2,105.00,2026-06-01,"]
  })
}

test "a mailing skips whoever it's out of turn for, and stays a draft if that's everyone" {
  play(() => {
    book = winter_book()
    WinterBook { cora, sam, tess, .. } = book
    id = draft(cora, :thanks, :letter)
    cora.send(Server.mailings.take_off(id, [tess]))
    before = [sam, tess].map(it => cora.send(Server.timeline.profile(it)))
    expect post(cora, id, "2027-03-02") fails e and e.message == "That day hasn't come yet."
    expect post(cora, id, "1899-12-31") fails e and e.message == "Check the year."
    expect post(cora, id, "2027-01-04") fails e
      and e.message.starts_with("Nobody would get an entry")
    expect fates(cora, id) == [:listed, :listed]

    expect cora.send(Server.mailing_entries.forecast(id, date("2027-02-10"))) == Forecast {
      entered_count: 1,
      no_address_count: 1,
      skipped: [Skipped { name: "Sam", why: :out_of_turn }],
    }

    _ = post(cora, id, "2027-02-10")
    expect fates(cora, id) == [:entered, :out_of_turn]
    expect steps(book) == [:update, :thank, :thank, :update]
    expect [sam, tess].map(it => cora.send(Server.timeline.profile(it))) == before
  })
}

test "a new gift is the reason even if it's struck out, or the entry is out of turn too" {
  play(() => {
    WinterBook { cora, sam, tess, .. } = winter_book()
    id = draft(cora, :thanks, :letter)
    give(cora, sam, "2027-03-01")
    give(cora, tess, "2026-01-01")
    strike_out(cora, tess, 1)
    _ = post(cora, id, "2027-02-10")
    expect fates(cora, id) == [:entered, :new_gift, :new_gift]
  })
}

test "a donor who was thanked meanwhile gets the entry, and one whose gifts are struck out doesn't" {
  play(() => {
    WinterBook { cora, ann, sam, tess, .. } = winter_book()
    id = draft(cora, :thanks, :letter)
    thank(ann, sam, "2027-02-25")
    strike_out(cora, tess, 0)

    // That's before Sam's latest gift, but his history doesn't call it out of turn.
    _ = post(cora, id, "2027-02-10")
    expect fates(cora, id) == [:entered, :entered, :out_of_turn]
    expect mailed(ann, sam).map(it => it.is_out_of_turn) == [false]
  })
}

test "an update says what the gifts did, and is out of turn before its thank-you" {
  play(() => {
    WinterBook { cora, bo, uma, .. } = winter_book()
    id = draft(cora, :update, :email)
    expect sheet_rows(cora, id) == ["Uma,uma@example.org,,1,40.00,2026-12-01,"]
    expect post(cora, id, "2027-02-15", " ") fails e and e.message.starts_with("Say what you told")
    expect post(cora, id, "2027-02-09", "News") fails e and e.message.starts_with("Nobody would")
    _ = post(cora, id, "2027-02-15", "The roof is on")
    expect mailed(bo, uma).map(it => (it.event, it.note)) == [(:update(:email), "The roof is on")]
    expect summary_of(bo, uma).step is :ask
  })
}

test "two coordinators log a mailing at once, after its donors have changed, and it's logged once" {
  play(() => {
    (WinterBook { cora, ann, bo, ruth, sam, tess, .. }, (dee, _)) =
      (winter_book(), invited("Dee", :coordinator))
    id = draft(cora, :thanks, :letter)
    thank(ann, ruth, "2027-03-01")
    rename(cora, sam, "Samuel")
    assign_to(cora, [sam], summary_of(bo, tess).volunteer_id)
    correct(cora, sam, 0, 10, 15)
    expect sheet_rows(cora, id)[1] == "Samuel,,1 Elm St,2,30.50,2027-02-20,Meals"

    (racers, logging) = ([copy cora, dee], Server.mailing_entries.log(id, date("2027-03-01"), ""))
    simulate(only: [], () => {
      replies = tasks.map_index(2, i => racers[i].post_call(logging))
      expect replies.count(reply => reply.status() < 300) == 1
      expect [ruth, sam, tess].map(it => mailed(cora, it).size) == [1, 1, 1]
    })
  })
}

test "a draft by email keeps a donor whose email is cleared, and the amount that it listed" {
  play(() => {
    cora = coordinator()
    _ = import_sheet(cora, "Donor,Date,Amount,Email\nNan,2027-02-01,500,n/a")
    (nan, id) = (copy cora.send(Server.donors.list())[0].id, draft(cora, :thanks, :email))
    expect listed_names(cora, id) == ["Nan"]

    edit_details(cora, nan, it => { it.email = "" })
    correct(cora, nan, 0, 500, 50)
    expect download(cora, id).lines()[1..] == ["Nan,,,1,500.00,2027-02-01,"]
    expect post(cora, id).entered_count == 1 and summary_of(cora, nan).step is :update
  })
}

test "whichever of a gift and a mailing comes first, the gift is still owed thanks" {
  play(() => {
    WinterBook { cora, tess, .. } = winter_book()
    id = draft(cora, :thanks, :letter)
    simulate(only: [], () => {
      _ = tasks.map_index(2, i => match i {
        0 => cora.post_call(Server.mailing_entries.log(id, date("2027-03-01"), ""))
        else => cora.post_call(Server.gifts.record(tess, 5, date("2026-01-02"), ""))
      })

      expect summary_of(cora, tess).step is :thank
      expect (fates(cora, id)[2] is :new_gift) == mailed(cora, tess).is_empty()
    })
  })
}

test "a mailing is logged whole or not at all, even if the server crashes or its disk fails" {
  play(() => {
    WinterBook { cora, ruth, sam, tess, .. } = winter_book()
    id = draft(cora, :thanks, :letter)
    logging = Server.mailing_entries.log(id, date("2027-03-01"), "")
    _ = simulate(() => cora.post_call(logging))
    count = if fates(cora, id)[0] is :listed { 0 } else { 1 }
    expect [ruth, sam, tess].all(it => mailed(cora, it).size == count)
  })
}

test "a past mailing can't be logged again, changed or discarded" {
  play(() => {
    WinterBook { cora, ruth, .. } = winter_book()
    id = draft(cora, :thanks, :letter)
    _ = post(cora, id)
    expect post(cora, id) fails e and e.message == "This mailing has been logged already."
    for call in [Server.mailings.take_off(id, [ruth]), Server.mailings.discard(id)] {
      expect cora.send(call) fails e and e.message == "This mailing has been logged already."
    }
  })
}

test "drafts come first, and then past mailings by their day, each newest first" {
  play(() => {
    WinterBook { cora, ruth, sam, tess, .. } = winter_book()
    first = draft(cora, :thanks, :letter, "Ruth's")
    cora.send(Server.mailings.take_off(first, [sam, tess]))
    _ = post(cora, draft(cora, :thanks, :email, "Tess's"), "2027-02-25")
    _ = post(cora, draft(cora, :thanks, :letter, "Sam's"), "2027-02-20")
    _ = draft(cora, :update, :email, "Older draft")
    _ = draft(cora, :update, :letter, "Newer draft")
    _ = post(cora, first, "2027-02-20")
    expect cora.send(Server.mailing_lists.all()).map(it => it.title)
      == ["Newer draft", "Older draft", "Tess's", "Ruth's", "Sam's"]
  })
}

test "striking out a mailing leaves its update owed again, and a later request standing" {
  play(() => {
    WinterBook { cora, bo, uma, .. } = winter_book()
    id = draft(cora, :update, :email)
    striking = Server.mailing_entries.strike(id)
    expect cora.send(striking) fails e and e.message.starts_with("This is still a draft")
    _ = post(cora, id, "2027-02-15", "The roof is on")
    ask(bo, uma)
    cora.send(striking)
    expect [0, 1, 2, 3].map(at => line_of(bo, uma, at).struck_by)
      == [none, none, some("Cora"), none]
    expect summary_of(bo, uma).step is :update and summary_of(bo, uma).asked == date("2027-03-01")

    expect cora.send(Server.mailing_lists.all()).map(it => it.struck_by) == [some("Cora")]
    expect fates(cora, id) == [:struck_out]
    expect cora.send(striking) fails e and e.message.contains("struck out already")
    expect post(cora, id, "2027-03-01", "Again") fails e and e.message.contains("logged already")
  })
}

test "a coordinator strikes out one entry and then the rest, and a volunteer's own call stands" {
  play(() => {
    (book, (dee, _)) = (winter_book(), invited("Dee", :coordinator))
    WinterBook { cora, ann, bo, ruth, sam, tess, .. } = book
    id = draft(cora, :thanks, :letter)
    thank(ann, ruth, "2027-03-01")
    assign_to(cora, [sam], summary_of(bo, tess).volunteer_id)
    _ = post(cora, id)
    expect strike_out(bo, sam, 2) fails e and e.kind is :forbidden

    // That can be done from the donor's history, or from the mailing.
    striking = Server.mailing_entries.strike_one(id, sam)
    if each(true, false) { strike_out(cora, sam, 2) } else { cora.send(striking) }
    expect fates(cora, id) == [:entered, :struck_out, :entered]
    expect cora.send(striking) fails e and e.kind is :invalid

    dee.send(Server.mailing_entries.strike(id))
    expect [ruth, sam, tess].map(it => mailed(cora, it)[0].struck_by else "")
      == ["Dee", "Cora", "Dee"]
    expect steps(book) == [:update, :thank, :thank, :update]
  })
}

test "striking out a mailing spares another of the same title, and a removed donor drops off both" {
  play(() => {
    WinterBook { cora, tess, .. } = winter_book()
    thanks = draft(cora, :thanks, :email, "Winter")
    _ = post(cora, thanks)
    news = draft(cora, :update, :email, "Winter")
    _ = post(cora, news, note: "The roof is on")
    cora.send(Server.mailing_entries.strike(thanks))
    expect fates(cora, news) == [:entered, :entered, :entered]

    for at in [0, 2] { strike_out(cora, tess, at) }
    cora.send(Server.donors.remove(tess))
    expect listed_names(cora, thanks) == ["Ruth"] and listed_names(cora, news) == ["Ruth", "Uma"]
  })
}

test "the server refuses a volunteer every call about a mailing" {
  play(() => {
    WinterBook { cora, ann, ruth, .. } = winter_book()
    (past, today) = (draft(cora, :thanks, :email), date("2027-03-01"))
    _ = post(cora, past)
    id = draft(cora, :update, :letter)
    replies = [
      ann.post_call(Server.mailing_lists.all()),
      ann.post_call(Server.mailing_lists.detail(id)),
      ann.post_call(Server.mailings.draw_up("Mine", :thanks, :letter)),
      ann.post_call(Server.mailings.take_off(id, [ruth])),
      ann.post_call(Server.mailings.discard(id)),
      ann.post_call(Server.mailing_entries.forecast(id, today)),
      ann.post_call(Server.mailing_entries.log(id, today, "News")),
      ann.post_call(Server.mailing_entries.strike(past)),
      ann.post_call(Server.mailing_entries.strike_one(past, ruth)),
    ]
    expect replies.all(reply => reply.status() == 403)
  })
}

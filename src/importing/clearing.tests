// No import fills in a phone, email or address that someone has cleared. Today is 2027-03-01.
import calls { Edit }
import test_tabs
import server/scenarios { kill, start }
import ../../share/volunteers { nobody }
import ../account { coordinator }
import ../donor { Details }
import ../donors { assign_to, contact_lines, rename, retype }
import ../gift_import { choose, import_sheet, Preview, sheet_with_details }
import ../gifts { give }
import ../main { play }
import ../people { invited }
import ../screens/reading { says }
import ../timeline { strike_out }
import ./cells { Cells }

with scenarios, test_tabs

test "a cleared email stays blank through a restart and a rename, until someone types one" {
  play(() => {
    (cora, (ann, ann_id)) = (coordinator(), invited("Ann"))
    sheet = sheet_with_details(["Ruth,2026-11-01,500,,bounced@example.org,"])
    _ = import_sheet(cora, sheet)
    ruth = copy cora.send(Server.donors.list())[0].id
    assign_to(cora, [ruth], ann_id)
    retype(ann, ruth, "Email", "")

    tab = choose(cora, sheet)
    expect says(tab, "This adds 0 gifts") and says(tab, "for 0 donors who are in the book")
    expect tab.is_disabled("Import these gifts")
    tab.close()

    kill()
    start([])
    rename(cora, ruth, "Ruth Cole")
    expect import_sheet(cora, sheet_with_details(["ruth,2026-11-01,500,555 0101,new@example.org,"]))
      == Preview { gift_count: 0, total: 0, skipped_count: 1, new_donors: [], filled_count: 1 }
    expect contact_lines(cora) == ["Ruth Cole|555 0101||"]

    retype(ann, ruth, "Email", "new@example.org")
    expect contact_lines(cora) == ["Ruth Cole|555 0101|new@example.org|"]
  })
}

test "an address that's replaced with a space is cleared, and the other blanks are filled in" {
  play(() => {
    cora = coordinator()
    sam = cora.send(Server.donors.add(Details { name: "Sam", address: "1 Elm St" }, nobody))
    retype(cora, sam, "Address", " ")
    expect import_sheet(cora, sheet_with_details([
      "Sam,2027-02-01,10,555 0102,sam@example.org,9 New St",
    ])) == Preview { gift_count: 1, total: 10, skipped_count: 0, new_donors: [], filled_count: 1 }
    expect contact_lines(cora) == ["Sam|555 0102|sam@example.org| "]
  })
}

test "what was cleared is forgotten along with a donor who is removed" {
  play(() => {
    cora = coordinator()
    zed = cora.send(Server.donors.add(Details { name: "Zed", phone: "555 0101" }, nobody))
    give(cora, zed, "2026-06-01", 10)
    retype(cora, zed, "Phone", "")
    sheet = "Donor,Date,Amount,Phone\nZed,2026-06-01,10,555 0101"
    expect import_sheet(cora, sheet)
      == Preview { gift_count: 0, total: 0, skipped_count: 1, new_donors: [], filled_count: 0 }

    strike_out(cora, zed, 0)
    cora.send(Server.donors.remove(zed))
    expect import_sheet(cora, sheet) == Preview {
      gift_count: 1,
      total: 10,
      skipped_count: 0,
      new_donors: ["Zed"],
      filled_count: 0,
    }

    expect cora.send(Server.donors.list()).map(it => "{it.name} {it.phone} {it.gifts_recorded}")
      == ["Zed 555 0101 1"]
  })
}

// ## Generated edits and sheets, against a model

type Action = edit_all(Cells) | edit_one(u8, Cells) | import_row(Cells)
type Actions = List<Action> where 6 <= it.size <= 10

test "however edits and imports are mixed, a sheet fills in just what has always been blank" (
  first: Cells,
  actions: Actions,
) {
  play(() => {
    cora = coordinator()
    var model = first.texts("first")
    var ever_written = model.map(it => it.contains("first"))
    id = cora.send(Server.donors.add(sam_with(model), nobody))
    for turn, action in actions {
      (was, origin) = (copy model, "turn {turn}")
      match action {
        :edit_all(cells) => model = cells.texts(origin)
        :edit_one(choice, cells) => model[Int(choice) % 3] = cells.texts(origin)[Int(choice) % 3]
        :import_row(cells) => for at, offered in cells.texts(origin) {
          if offered.contains(origin) and not ever_written[at] { model[at] = offered }
        }
      }

      if action is :import_row(cells) {
        sheet = sheet_with_details(["Sam,2026-06-01,10,{cells.texts(origin).join(",")}"])
        expect import_sheet(cora, sheet).filled_count == if model == was { 0 } else { 1 }
      } else {
        _ = cora.send(Server.donors.change(id, Edit.of(sam_with(was), sam_with(model))))
      }

      expect contact_lines(cora) == ["Sam|{model.join("|")}"]
      for at, text in model {
        if text.contains(origin) { ever_written[at] = true }
      }
    }
  })
}

fn sam_with(texts: [Text]) -> Details {
  Details { name: "Sam", phone: texts[0], email: texts[1], address: texts[2] }
}

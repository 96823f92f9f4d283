// Records a whole spreadsheet of gifts, and fills in its donors' missing details, after showing the
// coordinator what that would do. A row goes through these files in importing/:
//
// 1. gift_sheet reads it, and directory says whom it's from.
// 2. batches puts it with that donor's other rows. There pairing says whether its gift is new, and
//    filling_in says which of its details are needed.
// 3. recording saves the batch, under an id from donor_ids if its donor is new.
//
// promises has what's proved of all that, in the words that terms defines.
import calls { Seen }
import server/backend { Now, Staff, Tx, User }
import ./access
import ./history { Money }
import ./importing/batches { Batch, batches_of }
import ./importing/donor_ids { new_ids }
import ./importing/recording { record_all }
import ./state { State }

// `filled_count` is how many donors in the book would have a phone, email or address filled in.
pub data Preview {
  gift_count: Int,
  total: Money,
  skipped_count: Int,
  new_donors: List<Text>,
  filled_count: Int,
}

export query preview(staff: Staff, db: State, now: Now, sheet: Text) -> Preview {
  preview_of(batches_of(db, User.of_staff(staff), sheet, db.settings.today(now)))
}

export mutation save(user: User, edit db: State, edit tx: Tx, sheet: Text, seen: Seen<Preview>) {
  access.check_may_import(user)
  today = db.settings.today(tx.now)
  batches = batches_of(db, user, sheet, today)
  seen.check_unchanged(
    preview_of(batches),
    message: "The book has changed since this file was checked. Choose it again.",
  )

  record_all(edit db, user, new_ids(edit tx, seen.value.new_donors.size), batches, today)
}

fn preview_of(batches: [Batch]) -> Preview {
  Preview {
    gift_count: batches.sum(it => it.added.size),
    total: batches.sum(it => it.added.sum(row => row.amount)),
    skipped_count: batches.sum(it => it.rows.size - it.added.size),
    new_donors: batches.filter(it => it.giver is :newcomer(_)).map(it => it.rows[0].donor),
    filled_count: batches.count(it => it.fills_in),
  }
}

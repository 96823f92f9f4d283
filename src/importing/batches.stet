// What a sheet would do to each of its donors. The preview counts these batches, and saving records
// the same ones.
import time { Date }
import server/backend { User }
import ../access
import ../roles { is_coordinator }
import ../state { key_of, State }
import ./directory { Directory, Giver }
import ./filling_in { filled_in }
import ./gift_sheet { read_sheet, SheetRow }
import ./pairing { new_gifts }

// One donor's part of a sheet. It has at least one row.
pub data Batch {
  giver: Giver,
  rows: List<SheetRow>,
  added: List<SheetRow>,  // These are the rows whose gifts the book lacks.
  fills_in: Bool,         // This is only true of a donor who is in the book.
}

// The batches are in the order of their first rows.
pub fn batches_of(db: State, user: User, sheet: Str, today: Date) -> List<Batch> {
  claim if succeeds and is_coordinator(user.role) { have_free_names(result, db) }

  directory = Directory(access.cards(db, user))
  prove every id: Text {
    if is_coordinator(user.role) and db.saved_key(id) is some(key) { directory.is_taken(key) }
  }

  var by_giver = Map<Giver, List<SheetRow>>()
  for (giver, row) in read_sheet(sheet, today, directory) {
    invariant every it, rows in by_giver {
      rows.first() is some(first) and directory.may_mean(first.donor, it)
    }

    by_giver.get_or_insert(giver, []).push(row)
  }

  var batches = List<Batch>()
  for giver, rows in by_giver {
    invariant every it in batches { not _rest.has(it.giver) }
    invariant if is_coordinator(user.role) { have_free_names(batches, db) }

    batches.push(batch_of(db, user, giver, rows))
  }

  batches
}

fn batch_of(db: State, user: User, giver: Giver, rows: List<SheetRow>) -> Batch {
  claim if succeeds { result.giver == giver and identical(result.rows, rows) }

  match giver {
    :newcomer(_) => Batch { giver, rows, added: rows, fills_in: false }
    :known(id, twin_ids) => {
      donor = access.card(db, user, id).donor
      twins = twin_ids.map(twin_id => access.card(db, user, twin_id).donor)
      Batch {
        giver,
        rows,
        added: new_gifts(twins + [donor], rows),
        fills_in: filled_in(donor.details, donor.cleared, rows) != donor.details,
      }
    }
  }
}

// Says that each newcomer has a name that neither the book nor another batch has.
pub spec fn have_free_names(batches: [Batch], db: State) -> Bool {
  every at in 0..batches.size {
    if batches[at].giver is :newcomer(key) {
      key_of(batches[at].rows.first()?.donor) == key
        and (every id: Text { db.saved_key(id) != key })
        and every earlier in 0..at { batches[earlier].giver != batches[at].giver }
    }
  }
}

// Ids for the donors that one sheet adds.
import server/backend { Tx }

// An id from `tx.new_id` has this many digits of the time, and then random ones.
const time_digits = 14

// Within one change, each id's time is one more than the last's. A volunteer could subtract two of
// those and count other people's donors, so these all get the first time. The greatest comes first.
pub fn new_ids(edit tx: Tx, count: Size) -> List<Text> {
  first = tx.new_id()
  var ids = List<Text>()
  for _ in 0..count {
    id = tx.new_id()
    ids.push("{first[..time_digits]}{id[time_digits..]}")
  }

  ids.sorted().reversed()
}

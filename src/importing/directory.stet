// Whom a name in a sheet means: the donor who has it today, or failing that the one who had it.
// This is the only place where an import compares names.
import ../../share/donor_names { name_key }
import ../access { Card }
import ../state { key_of }

// Whom a row is from. Two rows are from one person just when their givers are equal.
pub type Giver =
  | known(id: Text, twin_ids: List<Text>)  // Only a former name leads to a donor who has twins.
  | newcomer(key: Text)                    // This is the `name_key` of a name that's free.

pub type Match =
  | one(Giver)
  | several_have_it  // They're twins, in an older book.
  | several_had_it

// Each name here is a `name_key`.
pub type Directory {
  holders: Map<Text, List<Text>>,  // the ids of the donors who have each name
  renamed: Map<Text, List<Text>>,  // today's name for each donor who used to have it
}

pub fn Directory.new(cards: [Card]) -> Directory {
  claim every card in cards { result.is_taken(key_of(card.donor.details.name)) }

  var holders = Map<Text, List<Text>>(), renamed = Map<Text, List<Text>>()
  for card in cards {
    key = name_key(card.donor.details.name)
    holders.get_or_insert(key, []).push(card.id)

    // A donor who has had a name twice is still one donor.
    for former in Set.of(card.donor.former_names.map(name => name_key(name))) {
      renamed.get_or_insert(former, []).push(key)
    }
  }

  Directory { holders, renamed }
}

pub fn Directory.look_up(self, name: Str) -> Match {
  claim if result is :one(giver) { @may_mean(name, giver) }

  key = name_key(name)
  if @holders.get(key) is some(ids) {
    return if ids.size == 1 { :one(known(ids)) } else { :several_have_it }
  }

  keys_today = @renamed.get(key) else return :one(:newcomer(key))
  if keys_today.size == 1 { :one(known(@holders[keys_today[0]])) } else { :several_had_it }
}

// Of twins, this takes the one who was added last. NOTES.md asks whether it should.
fn known(ids: [Text]) -> Giver { :known(ids[ids.size - 1], ids[..ids.size - 1].list()) }

pub spec fn Directory.is_taken(self, key: Text?) -> Bool { key is some(it) and @holders.has(it) }

// Says that a newcomer has this name, and that nobody in the directory does.
pub spec fn Directory.may_mean(self, name: Text, giver: Giver) -> Bool {
  if giver is :newcomer(key) { key_of(name) == key and not @is_taken(key) }
}

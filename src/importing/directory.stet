// Whom a name in a sheet means: the donor who has it today, or failing that the one who had it.
import ../../share/donor_names { name_key }
import ../access { Card }
import ../donor { DonorName }

pub type Match =
  | one_has_it
  | several_have_it        // They're twins, in an older book.
  | one_had_it(DonorName)  // This is their name today.
  | several_had_it

pub type Directory { matches: Map<Text, Match> }  // by `name_key`

pub fn Directory.new(cards: [Card]) -> Directory {
  var matches = Map<Text, Match>()
  for card in cards {
    key = name_key(card.donor.details.name)
    matches[key] = if matches.has(key) { :several_have_it } else { :one_has_it }
  }

  for card in cards {
    // A donor who has had a name twice is still one donor.
    for key in Set.of(card.donor.former_names.map(name => name_key(name))) {
      match matches.get(key) {
        none => matches[key] = :one_had_it(card.donor.details.name)
        some(:one_had_it(_)) => matches[key] = :several_had_it
        else => {}
      }
    }
  }

  Directory { matches }
}

// Returns none if nobody in the book has or had this name.
pub fn Directory.look_up(self, name: Str) -> Match? { @matches.get(name_key(name)) }

// Who may see and do what. Queries and mutations get their donors from these functions, and don't
// test the user themselves.
import server/backend { User }
import server/private_rows { Private }
import ./donor { Donor }
import ./roles { is_coordinator }

// Returns none if the user may not see this donor.
pub fn read(user: User, stored: Private<Donor>) -> Donor? {
  claim (result is not none) == (stored.owner == user.id or is_coordinator(user.role))

  reader_id = if is_coordinator(user.role) { stored.owner } else { user.id }
  stored.read(private_rows.read_as(reader_id))
}

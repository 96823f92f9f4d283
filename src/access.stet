// Who may see and do what. Queries and mutations get their donors from these functions, and don't
// test the user themselves.
import server/backend { User }
import server/private_rows { Private }
import ./donor { Donor }
import ./roles { Role }

// Returns none if the user may not see this donor.
pub fn read(user: User, stored: Private<Donor>) -> Donor? {
  claim (result is not none) == (stored.owner == user.id or user.role >= Role.staff.rank())

  reader_id = if user.role >= Role.staff.rank() { stored.owner } else { user.id }
  stored.read(private_rows.read_as(reader_id))
}

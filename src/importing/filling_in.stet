// What a sheet adds to a donor's phone, email and address.
import ../donor { Cleared, ContactLine, Details }
import ./gift_sheet { SheetRow }

// A blank phone, email or address comes from the first of these rows that has one, unless someone
// has cleared it.
pub fn filled_in(details: Details, cleared: Cleared, rows: [SheetRow]) -> Details {
  claim result.only_fill_in(details, cleared)

  phone = rows.first_where(it => not it.phone.is_blank())?.phone
  email = rows.first_where(it => not it.email.is_blank())?.email
  address = rows.first_where(it => not it.address.is_blank())?.address
  Details {
    ..details,
    phone: if_missing(details.phone, cleared.phone, phone),
    email: if_missing(details.email, cleared.email, email),
    address: if_missing(details.address, cleared.address, address),
  }
}

fn if_missing(saved: ContactLine, is_cleared: Bool, offered: ContactLine?) -> ContactLine {
  if saved.is_blank() and not is_cleared { offered else saved } else { saved }
}

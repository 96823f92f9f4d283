// Ways to write a donor's phone, email and address, for tests to draw from.

pub const spaces = " \u{a0}\u{3000} "

pub type Cell = empty | spaces | written

pub data Cells { phone: Cell, email: Cell, address: Cell }

// `origin` tells one written cell from another.
pub fn Cells.texts(self, origin: Str) -> List<Text> {
  [("phone", @phone), ("email", @email), ("address", @address)].map(((column, cell)) => match cell {
    :empty => ""
    :spaces => spaces
    :written => "{origin} {column}"
  })
}

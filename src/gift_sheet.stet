// Reads a spreadsheet of gifts that has been saved as CSV.
import calls
import csv
import time { Date }
import ./donor { ContactLine, DonorName }
import ./donor_names { name_key }
import ./history { Amount, check_has_happened, Note }

pub data SheetRow {
  donor: DonorName,
  date: Date,
  amount: Amount,
  purpose: Note = "",
  phone: ContactLine = "",
  email: ContactLine = "",
}

SheetRow is csv.Csv

const max_columns = 200

const cell_options = csv.RecordOptions {
  allow_missing: ["purpose", "phone", "email"],
  trim_cells: true,
  unescape_formulas: true,
}

// A refusal says which line to mend. `twin_keys` has the `name_key` of each name that several
// donors have.
pub fn read_sheet(text: Str, today: Date, twin_keys: Set<Text>) -> List<SheetRow> {
  read_rows(text, today, twin_keys) catch problem {
    match problem {
      calls.CallError(refusal) => fail refusal
      csv.RecordError(cell) =>
        fail calls.invalid("Check the {cell.column} on line {cell.line}: {cell.message}")
      else => fail calls.invalid("That file can't be read: {problem}")
    }
  }
}

fn read_rows(text: Str, today: Date, twin_keys: Set<Text>) -> List<SheetRow> {
  var reader = csv.named_reader(text, ',', max_cells: max_columns), rows = List<SheetRow>()
  reader.rename_columns(name => name.trim().lower_ascii())
  if not ["donor", "date", "amount"].all(name => reader.names.has(name)) {
    fail calls.invalid(
      "The first row needs the headings Donor, Date and Amount, separated by commas."
    )
  }

  while reader.next() {
    if reader.row.all(cell => cell.is_blank()) { continue }
    row = reader.decode<SheetRow>(cell_options)
    check_has_happened(row.date, today) catch refusal {
      fail calls.invalid("Line {reader.line} has the date {row.date}. {refusal.message}")
    }

    if twin_keys.has(name_key(row.donor)) {
      fail calls.invalid(
        "Line {reader.line} matches more than one donor called {row.donor}. Rename one of them, and choose the file again."
      )
    }

    rows.push(row)
  }

  rows
}

// Reads a spreadsheet of gifts that has been saved as CSV.
import calls
import csv
import time { Date }
import ../donor { ContactLine, DonorName }
import ../history { Amount, check_has_happened, Note }
import ./directory { Directory, Giver }

pub data SheetRow {
  donor: DonorName,
  date: Date,
  amount: Amount,
  purpose: Note = "",
  phone: ContactLine = "",
  email: ContactLine = "",
  address: ContactLine = "",
}

SheetRow is csv.Csv

const max_columns = 200

const cell_options = csv.RecordOptions {
  allow_missing: ["purpose", "phone", "email", "address"],
  trim_cells: true,
  unescape_formulas: true,
}

// Returns each row, and whom it's from. A refusal names the first line to mend.
pub fn read_sheet(text: Str, today: Date, directory: Directory) -> List<(Giver, SheetRow)> {
  claim if succeeds {
    every it in result { directory.may_mean(it.1.donor, it.0) }
  }

  read_rows(text, today, directory) catch problem {
    match problem {
      calls.CallError(refusal) => fail refusal
      csv.RecordError(cell) =>
        fail calls.invalid("Check the {cell.column} on line {cell.line}: {cell.message}")
      else => fail calls.invalid("That file can't be read: {problem}")
    }
  }
}

fn read_rows(text: Str, today: Date, directory: Directory) -> List<(Giver, SheetRow)> {
  var reader = csv.named_reader(text, ',', max_cells: max_columns), rows = List<(Giver, SheetRow)>()
  reader.rename_columns(name => name.trim().lower_ascii())
  if not ["donor", "date", "amount"].all(name => reader.names.has(name)) {
    fail calls.invalid(
      "The first row needs the headings Donor, Date and Amount, separated by commas."
    )
  }

  while reader.next() {
    if reader.row.all(cell => cell.is_blank()) { continue }
    row = reader.decode<SheetRow>(cell_options)
    check_has_happened(row.date, today) catch refusal {
      fail calls.invalid("Line {reader.line} has the date {row.date}. {refusal.message}")
    }

    match directory.look_up(row.donor) {
      :one(giver) => rows.push((giver, row))
      :several_have_it => fail calls.invalid(
        "Line {reader.line} matches more than one donor called {row.donor}. Rename one of them, change that donor's rows in the sheet to the new name, and choose the file again."
      )
      :several_had_it => fail calls.invalid(
        "Line {reader.line} has the name {row.donor}, which more than one donor used to have. Change it to the name that its donor has now, and choose the file again."
      )
    }
  }

  rows
}

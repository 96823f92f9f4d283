// A mailing's list as CSV, for a mail merge. The page writes it, since the donor table's order of
// names is the browser's, which the server can't match.
import csv
import locale
import ../../src/mailing { Figures }
import ../../src/mailing_lists { Recipient }

pub fn write(take recipients: List<Recipient>) -> Text {
  locale.sort_by(edit recipients, it => it.name)
  var writer =
    csv.Writer.for_people(',', [:words, :words, :words, :general, :general, :general, :words])
  writer.write_row(["Donor", "Email", "Address", "Gifts", "Total", "Latest", "Purpose"])
  for it in recipients {
    Figures { count, total, latest, purpose } = it.figures
    writer.write_row([it.name, it.email, it.address, "{count}", "{total}", "{latest}", purpose])
  }

  // Excel needs the byte-order mark to show accents.
  "\u{feff}{writer.take_text()}"
}

// The donors on a mailing's list.
import locale
import extra/data_table { column, DataTable, Query }
import widgets/dialog
import ../../share/invisible
import ../../src/charity { Charity }
import ../../src/mailing_lists { Heading, Recipient }
import ../../src/mailings
import ./words { money }

pub view RecipientTable(heading: Heading, recipients: List<Recipient>, ours: Charity) {
  var query = Query {}
  live is_draft = heading.sent is none
  live table = data_table.table(
    recipients,
    recipient => recipient.id,
    columns(heading),
    @query,
    default_sort: "name",
    selectable: @is_draft,
    on.query: @query = Query { ..value, search: invisible.strip(value.search) },
  )
  live selected_text = @table.selected.size.with_noun("donor", "donors")

  fn take_off() {
    donor_ids = @table.selected_rows().map(recipient => recipient.id)
    if await dialog.confirm(
      "Take {@selected_text} off this draft?",
      detail: "They can't be put back on it, but can go on another.",
      accept: "Take them off",
    ) {
      await Server.mailings.take_off(heading.id, donor_ids)
      @table.clear_selection()
    }
  }

  <DataTable class="donor-table" table={@table} label="Donors" empty="Nobody is left on this list.">
    view cell(recipient, field) {
      <RecipientCell recipient={recipient} field={field} ours={ours}/>
    }
    view buttons() {
      if @is_draft and @table.selected.size > 0 {
        <button on.click={await take_off()}>"Take off {@selected_text}"</button>
      }
    }
  </DataTable>
}

fn columns(heading: Heading) -> List<data_table.Column> {
  [
    column("name", "Donor", cell_class: "wrap", also_shows: ["search_alias"]),
    column("email", "Email", hidden: heading.medium is not :email, cell_class: "wrap"),
    column("address", "Address", hidden: heading.medium is not :letter, cell_class: "wrap"),
    column("figures.count", "Gifts"),
    column("figures.total", "Total"),
    column("figures.latest", "Latest"),
    column("figures.purpose", "Purpose", cell_class: "wrap"),
  ]
}

view RecipientCell(recipient: Recipient, field: Str, ours: Charity) {
  match field {
    "name" => <a href="/donors/{recipient.id}">{recipient.name}</a>
    "email" => "{recipient.email}"
    "address" if recipient.address.is_blank() => <span class="warning">"No address"</span>
    "address" => <span style.white-space="pre-line">{recipient.address}</span>
    "figures.count" => "{recipient.figures.count.with_commas()}"
    "figures.total" => "{money(ours, recipient.figures.total)}"
    "figures.latest" => "{locale.date(recipient.figures.latest)}"
    else => "{recipient.figures.purpose}"
  }
}

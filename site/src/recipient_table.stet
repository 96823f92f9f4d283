// The donors on a mailing's list.
import locale
import extra/data_table { column, DataTable, FilterOption, Query }
import widgets/dialog
import ../../src/charity { Charity }
import ../../src/mailing_entries
import ../../src/mailing_lists { Fate, Heading, Recipient }
import ../../src/mailings
import ./table_search { donor_column, plain_query }
import ./words { money }

pub view RecipientTable(heading: Heading, recipients: List<Recipient>, ours: Charity) {
  var query = Query {}
  live is_draft = heading.sent is none
  live table = data_table.table(
    recipients,
    recipient => recipient.id,
    columns(heading),
    plain_query(@query),
    default_sort: "name",
    selectable: @is_draft,
    on.query: @query = value,
  )
  live selected_text = @table.selected.size.with_noun("donor", "donors")

  fn take_off() {
    donor_ids = @table.selected_rows().map(recipient => recipient.id)
    if await dialog.confirm(
      "Take {@selected_text} off this draft?",
      detail: "They can't be put back on it, but can go on another.",
      accept: "Take them off",
    ) {
      await Server.mailings.take_off(heading.id, donor_ids)
      @table.clear_selection()
    }
  }

  <DataTable class="donor-table" table={@table} label="Donors" empty="Nobody is left on this list.">
    view cell(recipient, field) {
      <RecipientCell mailing_id={heading.id} recipient={recipient} field={field} ours={ours}/>
    }
    view buttons() {
      if @is_draft and @table.selected.size > 0 {
        <button on.click={await take_off()}>"Take off {@selected_text}"</button>
      }
    }
  </DataTable>
}

fn columns(heading: Heading) -> List<data_table.Column> {
  is_past = heading.sent is not none
  var all: List<data_table.Column> = [
    donor_column("name"),
    column("email", "Email", hidden: heading.medium is not :email, cell_class: "wrap"),
    column("address", "Address", hidden: heading.medium is not :letter, cell_class: "wrap"),
    column("figures.count", "Gifts", hidden: is_past),
    column("figures.total", "Total"),
    column("figures.latest", "Latest", hidden: is_past),
    column("figures.purpose", "Purpose", hidden: is_past, cell_class: "wrap"),
  ]
  if is_past {
    fates = Fate.all.filter(fate => fate is not :listed)
    options = fates.map(fate => FilterOption { value: fate.name, label: fate_label(fate) })
    all.insert(1, column("fate", "Outcome", options: options, cell_class: "card-top"))
    all.push(data_table.actions_column("Mend", width: 112))
  }

  all
}

table fate_label(fate: Fate) -> Str {
  :listed      => "On the list"
  :entered     => "Got an entry"
  :struck_out  => "Entry struck out"
  :new_gift    => "Skipped for a new gift"
  :out_of_turn => "Skipped as out of turn"
}

view RecipientCell(mailing_id: Text, recipient: Recipient, field: Str, ours: Charity) {
  fn strike() {
    if await dialog.confirm(
      "Strike out the entry for {recipient.name}?",
      detail: "It will stay in their history, but will no longer count.",
      accept: "Strike it out",
      is_destructive: true,
    ) {
      await Server.mailing_entries.strike_one(mailing_id, recipient.id)
    }
  }

  match field {
    "name" => <a href="/donors/{recipient.id}">{recipient.name}</a>
    "fate" => <span
      class="badge"
      class.success={recipient.fate is :entered}
      class.warning={recipient.fate is :new_gift | :out_of_turn}
    >
      {fate_label(recipient.fate)}
    </span>
    "actions" => if recipient.fate is :entered {
      <button
        class="ghost small"
        aria-label="Strike out the entry for {recipient.name}"
        on.click={await strike()}
      >
        "Strike out"
      </button>
    }
    "email" => "{recipient.email}"
    "address" if recipient.address.is_blank() => <span class="warning">"No address"</span>
    "address" => <span style.white-space="pre-line">{recipient.address}</span>
    "figures.count" => "{recipient.figures.count.with_commas()}"
    "figures.total" => "{money(ours, recipient.figures.total)}"
    "figures.latest" => "{locale.date(recipient.figures.latest)}"
    else => "{recipient.figures.purpose}"
  }
}

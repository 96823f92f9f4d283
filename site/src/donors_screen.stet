// Every donor that the user may see, to search, sort and assign.
import icons { Icon }
import locale
import extra/data_table { column, DataTable, FilterOption, Query }
import ../../share/volunteers { nobody }
import ../../src/account
import ../../src/charity { Charity }
import ../../src/donors
import ../../src/standing { Step }
import ../../src/summary { Summary }
import ./donor_forms { AssignDialog, NewDonorDialog }
import ./layout { Shell }
import ./table_search { donor_column, plain_query }
import ./words { money, step_label, StepBadge, welcome_text }

view DonorsScreen(
  edit search: Text = "",
  edit filter: Text = "",
  edit sort: Text = "",
  edit page: Int = 1,
  edit page_size: Int = 25,
) at "/donors" in Shell {
  live me = await Server.account.me()
  live ours = await Server.charity.current()
  live everyone = await Server.donors.list()
  live is_coordinator = @me.role is :coordinator
  live query = Query {
    search: @search,
    filter: @filter,
    sort: @sort,
    page: @page,
    page_size: @page_size,
  }

  live table = data_table.table(
    @everyone,
    donor => donor.id,
    columns(@is_coordinator),
    plain_query(@query),
    default_sort: "name",
    selectable: @is_coordinator,
    on.query: (@search, @filter, @sort, @page, @page_size) = value.parts(),
  )
  live selected_text = @table.selected.size.with_noun("donor", "donors")
  var is_adding = false
  var is_assigning = false

  <title>"Donors"</title>
  <main class="flow">
    <header>
      <h1>
        if @is_coordinator { "Donors" } else { "Your donors" }
      </h1>
      if @is_coordinator {
        <button class="primary" on.click={@is_adding = true}>
          <Icon name={icons.plus}/>"Add a donor"
        </button>
      }
    </header>
    <DataTable
      class="donor-table"
      table={@table}
      label="Donors"
      empty="There are no donors here yet."
    >
      view cell(donor, field) { <DonorCell donor={donor} field={field} ours={@ours}/> }
      view buttons() {
        if @table.selected.size > 0 {
          <button on.click={@is_assigning = true}>"Assign {@selected_text}"</button>
        }
      }
    </DataTable>
  </main>
  if @is_adding { <NewDonorDialog on.close={@is_adding = false}/> }
  if @is_assigning {
    <AssignDialog
      chosen={@table.selected_rows()}
      on.close={
        @is_assigning = false
        if value { @table.clear_selection() }
      }
    />
  }
}

fn columns(is_coordinator: Bool) -> List<data_table.Column> {
  steps = Step.all.map(step => FilterOption { value: step.name, label: step_label(step) })
  [
    donor_column("name", also_searched: ["phone", "email"]),
    column("step", "Next step", options: steps, cell_class: "card-top"),
    column("welcome_day", "Request welcome", cell_class: "wrap"),
    column("follow_up.gave", "Latest gift"),
    column("latest_amount", "Amount"),
    column(
      "volunteer",
      "Volunteer",
      filter: is_coordinator,
      hidden: not is_coordinator,
      cell_class: "wrap",
    ),
  ]
}

view DonorCell(donor: Summary, field: Str, ours: Charity) {
  match field {
    "name" => <a class="row-link" href="/donors/{donor.id}">{donor.name}</a>
    "step" => <StepBadge step={donor.step}/>
    "welcome_day" => "{welcome_text(donor, ours.today)}"
    "follow_up.gave" => "{donor.follow_up.gave.map(day => locale.date(day)) else ""}"
    "latest_amount" => "{donor.latest_amount.map(amount => money(ours, amount)) else ""}"
    else => <span class.warning={donor.volunteer_id == nobody}>{donor.volunteer}</span>
  }
}

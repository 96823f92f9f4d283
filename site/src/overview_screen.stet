// How much of a year's giving came from people who are still owed thanks or an update.
import extra/data_table { column }
import ../../src/charity { Charity }
import ../../src/giving { Giver, Overview, Period, Share }
import ./layout { Shell }
import ./split_bar { percent_text, SplitBar, SplitLegend }
import ./words { money, StepBadge }

view OverviewScreen(edit period: Period = :last_year) at "/overview" in Shell {
  live ours = await Server.charity.current()
  live overview = await Server.giving.overview(@period)

  <title>"What we owe"</title>
  <main class="flow">
    <header>
      <h1>"What we owe"</h1>
      <div class="segmented" role="group" aria-label="Year">
        <button aria-pressed={@period is :last_year} on.click={@period = :last_year}>
          "Last year"
        </button>
        <button aria-pressed={@period is :this_year} on.click={@period = :this_year}>
          "This year"
        </button>
      </div>
    </header>
    if @overview.split.donor_count == 0 {
      <p class="empty">"No gifts are recorded for {@overview.year}."</p>
    } else {
      <div class="card stack figure">
        <Headline overview={@overview} ours={@ours}/>
        <SplitBar split={@overview.split} is_large={true}/>
        <SplitLegend split={@overview.split} ours={@ours}/>
      </div>
      <ShareTable shares={@overview.shares} ours={@ours}/>
      if not @overview.owed.is_empty() {
        <OwedTable owed={@overview.owed} year={@overview.year} ours={@ours}/>
      }
    }
  </main>
}

// Last year's figure in brief, for the top of a coordinator's first screen.
pub view OwedBanner(ours: Charity) {
  live last_year = Server.giving.overview(:last_year)

  if @last_year is some(overview) and overview.split.donor_count > 0 {
    <a class="card banner" href="/overview">
      <Headline overview={overview} ours={ours}/>
      <SplitBar split={overview.split}/>
    </a>
  }
}

view Headline(overview: Overview, ours: Charity) {
  live split = overview.split
  live donors = @split.donor_count.with_noun("donor", "donors")

  <div>
    <p class="headline">
      <strong>{money(ours, @split.owed)}</strong>
      " of {overview.year}'s giving came from people who are still owed thanks or an update."
    </p>
    <p class="muted">
      "That's {percent_text(@split.owed, @split.total)} of {money(ours, @split.total)}, and {@split.owed_count} of {@donors}."
    </p>
  </div>
}

view ShareTable(shares: List<Share>, ours: Charity) {
  live columns = [
    column("volunteer", "Volunteer"),
    column("bar", "Their donors' giving", has_data: false),
    column("split.owed_count", "Donors owed"),
    column("split.owed", "Given by those owed"),
    column("split.total", "Given in all"),
  ]
  live table =
    data_table.table(shares, share => share.volunteer_id, @columns, default_sort: "-split.owed")

  <div class="stack" id="shares">
    <h2>"By volunteer"</h2>
    <data_table.Table table={@table} label="Giving by volunteer">
      view cell(share, field) {
        match field {
          "volunteer" => <a class="row-link" href="/?volunteer={share.volunteer_id}">
            {share.volunteer}
          </a>
          "bar" => <SplitBar split={share.split}/>
          "split.owed_count" => "{share.split.owed_count} of {share.split.donor_count}"
          "split.owed" => "{money(ours, share.split.owed)}"
          else => "{money(ours, share.split.total)}"
        }
      }
    </data_table.Table>
    if @table.page_count > 1 { <data_table.Footer table={@table}/> }
  </div>
}

view OwedTable(owed: List<Giver>, year: Int, ours: Charity) {
  live columns = [
    column("summary.name", "Donor", cell_class: "wrap"),
    column("summary.step", "Next step", cell_class: "card-top"),
    column("summary.volunteer", "Volunteer"),
    column("given", "Given in {year}"),
  ]
  live table = data_table.table(owed, giver => giver.summary.id, @columns, default_sort: "-given")

  <div class="stack" id="owed">
    <h2>"Who is waiting to hear from us"</h2>
    <data_table.Table table={@table} label="Donors who are owed">
      view cell(giver, field) {
        match field {
          "summary.name" => <a class="row-link" href="/donors/{giver.summary.id}">
            {giver.summary.name}
          </a>
          "summary.step" => <StepBadge step={giver.summary.step}/>
          "summary.volunteer" => "{giver.summary.volunteer}"
          else => "{money(ours, giver.given)}"
        }
      }
    </data_table.Table>
    if @table.page_count > 1 { <data_table.Footer table={@table}/> }
  </div>
}

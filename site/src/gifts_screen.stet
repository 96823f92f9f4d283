// A coordinator's ledger of one year's gifts.
import browser
import icons { Icon }
import locale
import router
import extra/data_table { column, DataTable, Query }
import ../../src/charity
import ../../src/gifts
import ./gift_forms { RecordGiftButton }
import ./import_dialog { ImportDialog }
import ./layout { Shell }
import ./table_search { donor_column, plain_query }
import ./words { money }

view GiftsScreen(year: Int? = none) at "/gifts" in Shell {
  live ours = await Server.charity.current()
  live ledger = await Server.gifts.ledger(year)
  var query = Query {}
  live table = data_table.table(
    @ledger.gifts,
    gift => gift.id,
    [
      donor_column("donor"),
      column("day", "Received"),
      column("purpose", "Purpose", cell_class: "wrap"),
      column("amount", "Amount", cell_class: "card-top"),
    ],
    plain_query(@query),
    default_sort: "-day",
    on.query: @query = value,
  )
  var is_importing = false

  fn download(shown_year: Int) {
    sheet = await Server.gifts.sheet(shown_year)
    Files.download(File([sheet], "gifts-{shown_year}.csv"))
  }

  <title>"Gifts"</title>
  <main class="flow">
    <header>
      <hgroup>
        <h1>"Gifts in {@ledger.year}"</h1>
        <p>"{money(@ours, @ledger.total)} from {@ledger.gifts.size.with_noun("gift", "gifts")}"</p>
      </hgroup>
      <button class="ghost" on.click={@is_importing = true}>
        <Icon name={icons.upload}/>"Import"
      </button>
      <button class="ghost" on.click={await download(@ledger.year)}>
        <Icon name={icons.download}/>"Download"
      </button>
      <RecordGiftButton ours={@ours} class="primary"/>
    </header>
    <DataTable table={@table} label="Gifts" empty="No gifts are recorded for {@ledger.year}.">
      view filters() {
        <select
          aria-label="Year"
          style.width="auto"
          value={@ledger.year}
          on.change={router.replace("/gifts?year={value}")}
        >
          for other in @ledger.years { <option value={other}>{other}</option> }
        </select>
      }
      view cell(gift, field) {
        match field {
          "donor" => <a class="row-link" href="/donors/{gift.donor_id}">{gift.donor}</a>
          "day" => "{locale.date(gift.day)}"
          "amount" => "{money(@ours, gift.amount)}"
          else => "{gift.purpose}"
        }
      }
    </DataTable>
  </main>
  if @is_importing {
    <ImportDialog ours={@ours} on.close={@is_importing = false}/>
  }
}

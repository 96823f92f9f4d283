// A coordinator's mailings: the drafts, and then those that have been sent.
import icons { Icon }
import locale
import router
import extra/data_table { column }
import ../../src/mailing_lists { Heading }
import ../../src/mailings
import ./form_dialog { Buttons, FormDialog }
import ./layout { Field, Shell }
import ./words { mailing_kind, MailingBadge }

view MailingsScreen() at "/mailings" in Shell {
  live headings = await Server.mailing_lists.all()
  live columns = [
    column("title", "Mailing", sortable: false, cell_class: "wrap"),
    column("status", "Status", cell_class: "card-top", has_data: false),
    column("kind", "Kind", has_data: false),
    column("when", "When", cell_class: "wrap", has_data: false),
    column("listed_count", "On the list", sortable: false),
  ]
  live table = data_table.table(@headings, heading => heading.id, @columns)
  var is_drawing_up = false

  <title>"Mailings"</title>
  <main class="flow">
    <header>
      <hgroup>
        <h1>"Mailings"</h1>
        <p>"Draw up a list, send your letters or emails, and log them all at once."</p>
      </hgroup>
      <button class="primary" on.click={@is_drawing_up = true}>
        <Icon name={icons.plus}/>"Draw up a mailing"
      </button>
    </header>
    <data_table.Table
      class="donor-table"
      table={@table}
      label="Mailings"
      empty="There are no mailings yet."
    >
      view cell(heading, field) { <MailingCell heading={heading} field={field}/> }
    </data_table.Table>
    if @table.page_count > 1 { <data_table.Footer table={@table}/> }
  </main>
  if @is_drawing_up { <DrawUpDialog on.close={@is_drawing_up = false}/> }
}

view MailingCell(heading: Heading, field: Str) {
  match field {
    "title" => <a class="row-link" href="/mailings/{heading.id}">{heading.title}</a>
    "status" => <MailingBadge heading={heading}/>
    "kind" => "{mailing_kind(heading)}"
    "when" => match heading.sent {
      some(day) => "{locale.date(day)}, logged by {heading.author}"
      none => "Drawn up {locale.date(heading.drawn_up)}"
    }
    else => "{heading.listed_count.with_commas()}"
  }
}

view DrawUpDialog(on.close) {
  <FormDialog title="Draw up a mailing" on.close={on.close()}>
    <form
      on.submit={
        id = await Server.mailings.draw_up(form)
        router.push("/mailings/{id}")
      }
    >
      <Field label="Title" name="title" required autocomplete="off"/>
      <div class="pair">
        <label>
          "What"
          <select name="reason" value="thanks">
            <option value="thanks">"A thank-you"</option>
            <option value="update">"An update"</option>
          </select>
        </label>
        <label>
          "How"
          <select name="medium" value="letter">
            <option value="letter">"By letter"</option>
            <option value="email">"By email"</option>
          </select>
        </label>
      </div>
      <p class="muted">
        "The draft will list every donor whose next step this is. Nothing is sent, or logged yet."
      </p>
      <Buttons submit="Draw up the list" on.cancel={on.close()}/>
    </form>
  </FormDialog>
}

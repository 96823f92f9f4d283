// Choosing a spreadsheet of gifts, and checking what it would add or fill in.
import calls
import uploads
import widgets/toasts
import ../../src/charity { Charity }
import ../../src/gift_import { Preview }
import ./form_dialog { FormDialog }
import ./words { money }

pub view ImportDialog(ours: Charity, on.close) {
  var chosen: (Text, Preview)? = none
  var problem = ""
  live adds_gifts = @chosen is some((_, it)) and it.gift_count > 0
  live fills_in = @chosen is some((_, it)) and it.filled_count > 0

  action read(files: List<File>) {
    restart if running

    file = files.first() else return
    (@chosen, @problem) = (none, "")
    sheet = await Files.read_text(file) else {
      @problem = "That isn't a CSV file. In your spreadsheet, save it as “CSV UTF-8”."
      return
    }

    preview = await Server.gift_import.preview(sheet) catch refusal {
      @problem = refusal.message
      return
    }

    // The last file's refusal may have arrived while this one was being checked.
    (@chosen, @problem) = ((sheet, preview), "")
  }

  fn save() {
    (sheet, preview) = copy (@chosen else return)
    @problem = ""

    // allow(unchecked-edit): no refresh changes the preview.
    _ = await Server.gift_import.save(sheet, calls.Seen.of(preview)) catch refusal {
      // The form would show this itself, but would keep it when another file is chosen.
      @problem = refusal.message
      return
    }

    gifts = preview.gift_count.with_noun("gift", "gifts")
    donors = preview.filled_count.with_noun("donor", "donors")
    toasts.show("Imported {gifts}. Filled in missing details for {donors}.", kind: :success)
    await on.close()
  }

  <FormDialog title="Import gifts" on.close={on.close()}>
    <form on.submit={await save()}>
      <p class="muted">
        "Use a CSV file with the headings Donor, Date and Amount, and if you like Purpose, Phone, Email and Address. Write a date as 2026-03-14, and an amount as 1250.50."
      </p>
      <uploads.DropZone class="empty" on.files={read(value)}>
        <uploads.FileButton accept=".csv,text/csv" multiple={false} on.files={read(value)}>
          "Choose a file"
        </uploads.FileButton>
        <small>"or drop one here"</small>
      </uploads.DropZone>
      if not @problem.is_empty() { <p class="alert danger" role="alert">{@problem}</p> }
      if @chosen is some((_, preview)) { <PreviewText preview={preview} ours={ours}/> }
      <footer>
        <button type="button" on.click={on.close()}>"Cancel"</button>
        <button class="primary" disabled={not @adds_gifts and not @fills_in}>
          if @fills_in and not @adds_gifts { "Fill in these details" } else { "Import these gifts" }
        </button>
      </footer>
    </form>
  </FormDialog>
}

view PreviewText(preview: Preview, ours: Charity) {
  <p role="status">
    <strong>
      "This adds {preview.gift_count.with_noun("gift", "gifts")}, worth {money(ours, preview.total)}."
    </strong>
    if preview.gift_count > 0 { " Their donors will be owed thanks." }
    " It fills in a missing phone, email or address for {preview.filled_count.with_noun("donor who is", "donors who are")} in the book already."
  </p>
  if preview.skipped_count > 0 {
    <p>
      "{preview.skipped_count.with_noun("row is", "rows are")} in the book already, and will be skipped."
      if preview.filled_count > 0 { " A skipped row still fills in what's missing." }
    </p>
  }
  if not preview.new_donors.is_empty() {
    <details>
      <summary>
        "Check the spelling of {preview.new_donors.size.with_noun("new donor", "new donors")}"
      </summary>
      <p>{preview.new_donors.sorted().join(" · ")}</p>
    </details>
  }
}

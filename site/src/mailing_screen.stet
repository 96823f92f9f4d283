// One mailing: its list, and what became of each donor on it.
import browser
import icons { Icon }
import locale
import router
import widgets/dialog
import ../../src/charity
import ../../src/mailing_entries
import ../../src/mailing_lists { Heading, Recipient }
import ../../src/mailings
import ./layout { Shell }
import ./mailing_form { LogMailingDialog }
import ./mailing_sheet
import ./recipient_table { RecipientTable }
import ./words { mailing_kind, MailingBadge, tally_text }

view MailingScreen(id: Text) at "/mailings/{id}" in Shell {
  live ours = await Server.charity.current()
  live detail = await Server.mailing_lists.detail(id)
  live heading = @detail.heading
  var is_logging = false

  fn download() {
    current = await Server.mailing_lists.detail(id)
    sheet = mailing_sheet.write(current.recipients)
    Files.download(File([sheet], "{@heading.title}.csv"))
  }

  fn discard() {
    if await dialog.confirm(
      "Discard this draft?",
      detail: "Nothing will be logged, and its donors will be free for another mailing.",
      accept: "Discard it",
      is_destructive: true,
    ) {
      await Server.mailings.discard(id)
      router.replace("/mailings")
    }
  }

  fn strike() {
    if await dialog.confirm(
      "Strike out this whole mailing?",
      detail: "Its entries will stay in the donors' histories, but will no longer count. It can't be logged again.",
      accept: "Strike it out",
      is_destructive: true,
    ) {
      await Server.mailing_entries.strike(id)
    }
  }

  <title>{@heading.title}</title>
  <main class="flow">
    <header>
      <hgroup>
        <h1>{@heading.title}</h1>
        <p><MailingBadge heading={@heading}/>" {mailing_kind(@heading)}"</p>
      </hgroup>
      <button class="ghost" on.click={await download()}>
        <Icon name={icons.download}/>"Download"
      </button>
      if @heading.sent is none {
        <button class="ghost" on.click={await discard()}>"Discard"</button>
        <button class="primary" on.click={@is_logging = true}>"Log as sent"</button>
      } else if @heading.struck_by is none {
        <button class="ghost" on.click={await strike()}>"Strike out the mailing"</button>
      }
    </header>
    <p id="story">
      "{story(@heading)} "
      if @heading.sent is none { {draft_tally(@heading)} } else { {past_tally(@detail.recipients)} }
    </p>
    <RecipientTable heading={@heading} recipients={@detail.recipients} ours={@ours}/>
  </main>
  if @is_logging {
    <LogMailingDialog heading={@heading} ours={@ours} on.close={@is_logging = false}/>
  }
}

fn story(heading: Heading) -> Text {
  day = heading.sent else return "Drawn up on {locale.date(heading.drawn_up)}."
  sent = "Sent on {locale.date(day)}, and logged by {heading.author}."
  if heading.struck_by is some(name) { "{sent} {name} struck it out." } else { sent }
}

fn draft_tally(heading: Heading) -> Text {
  listed = "This lists {heading.listed_count.with_noun("donor", "donors")}."
  if heading.left_off_count == 0 { return "{listed} It left nobody off." }
  aside: Str = if heading.medium is :email { ", or having no email" } else { "" }
  "{listed} It left off {heading.left_off_count.with_noun("donor", "donors")} for being on another draft{aside}."
}

fn past_tally(recipients: [Recipient]) -> Text {
  entered_count = recipients.count(it => it.fate is :entered | :struck_out)
  tally_text(entered_count, recipients.size - entered_count)
}

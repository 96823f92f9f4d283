// One mailing: its list, and what became of each donor on it.
import browser
import icons { Icon }
import locale
import router
import widgets/dialog
import ../../src/charity
import ../../src/mailing_lists { Heading }
import ../../src/mailings
import ./layout { Shell }
import ./mailing_sheet
import ./recipient_table { RecipientTable }
import ./words { mailing_kind, MailingBadge }

view MailingScreen(id: Text) at "/mailings/{id}" in Shell {
  live ours = await Server.charity.current()
  live detail = await Server.mailing_lists.detail(id)
  live heading = @detail.heading

  fn download() {
    current = await Server.mailing_lists.detail(id)
    sheet = mailing_sheet.write(current.recipients)
    Files.download(File([sheet], "{@heading.title}.csv"))
  }

  fn discard() {
    if await dialog.confirm(
      "Discard this draft?",
      detail: "Nothing will be logged, and its donors will be free for another mailing.",
      accept: "Discard it",
      is_destructive: true,
    ) {
      await Server.mailings.discard(id)
      router.replace("/mailings")
    }
  }

  <title>{@heading.title}</title>
  <main class="flow">
    <header>
      <hgroup>
        <h1>{@heading.title}</h1>
        <p><MailingBadge heading={@heading}/>" {story(@heading)}"</p>
      </hgroup>
      <button class="ghost" on.click={await download()}>
        <Icon name={icons.download}/>"Download"
      </button>
      if @heading.sent is none {
        <button class="ghost" on.click={await discard()}>"Discard"</button>
      }
    </header>
    if @heading.sent is none { <p id="tally">{draft_tally(@heading)}</p> }
    <RecipientTable heading={@heading} recipients={@detail.recipients} ours={@ours}/>
  </main>
}

fn story(heading: Heading) -> Text {
  "{mailing_kind(heading)}, drawn up on {locale.date(heading.drawn_up)}."
}

fn draft_tally(heading: Heading) -> Text {
  listed = "This lists {heading.listed_count.with_noun("donor", "donors")}."
  if heading.left_off_count == 0 { return "{listed} It left nobody off." }
  aside: Str = if heading.medium is :email { ", or having no email" } else { "" }
  "{listed} It left off {heading.left_off_count.with_noun("donor", "donors")} for being on another draft{aside}."
}

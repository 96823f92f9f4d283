// A donor's history, newest first.
import calls
import icons { Icon }
import locale
import widgets/dialog
import widgets/menus
import ../../src/charity { Charity }
import ../../src/history { Channel, Event }
import ../../src/timeline { Correction, Line }
import ./gift_forms { CorrectionDialog }
import ./words { money }

pub view HistoryList(donor_id: Text, lines: List<Line>, ours: Charity) {
  if lines.is_empty() { <p class="empty">"Nothing has been logged yet."</p> }
  <ol class="history">
    for line in lines {
      <HistoryRow donor_id={donor_id} line={line} ours={ours}/>
    }
  </ol>
}

view HistoryRow(donor_id: Text, line: Line, ours: Charity) {
  live title = headline(line.event, ours)

  <li class.struck={line.struck_by is not none}>
    (tone, icon) = emblem(line.event)
    <span class="medal {tone}"><Icon name={icon}/></span>
    <div class="entry">
      <strong>{@title}</strong>
      <small class="muted">
        "{locale.date(line.day)} · {line.author}"
        if line.mailing is some(mailing) { " · in the mailing “{mailing}”" }
        if line.first_amount is some(amount) { " · first recorded as {money(ours, amount)}" }
        if line.struck_by is some(name) { " · struck out by {name}" }
      </small>
      if not line.note.is_blank() { <p>{line.note}</p> }
      if line.is_out_of_turn {
        <span class="badge warning">"Out of turn, so it doesn't count"</span>
      }
    </div>
    if line.may_strike {
      <MendMenu
        donor_id={donor_id}
        line={line}
        title="{@title}, {locale.date(line.day)}"
        ours={ours}
      />
    }
  </li>
}

view MendMenu(donor_id: Text, line: Line, title: Text, ours: Charity) {
  live decision = calls.deciding_on(line)
  var is_correcting = false

  fn strike() {
    detail = "{title}. It will stay in the history, but will no longer count."
    if await dialog.confirm(
      "Strike out this entry?",
      detail: detail,
      accept: "Strike it out",
      is_destructive: true,
    ) {
      await Server.timeline.strike(donor_id, @decision.seen)
    }
  }

  <menus.Menu class="ghost icon small" aria-label="Change: {title}">
    view label() { <Icon name={icons.ellipsis}/> }
    if line.event is :gift(_) {
      <menus.MenuItem on.click={@is_correcting = true}>"Correct"</menus.MenuItem>
    }
    <menus.MenuItem on.click={await strike()}>"Strike out"</menus.MenuItem>
  </menus.Menu>
  if @is_correcting and line.event is :gift(amount) {
    <CorrectionDialog
      donor_id={donor_id}
      position={line.position}
      saved={Correction { amount, note: line.note }}
      ours={ours}
      on.close={@is_correcting = false}
    />
  }
}

fn headline(event: Event, ours: Charity) -> Text {
  match event {
    :gift(amount) => "Gave {money(ours, amount)}"
    :thanks(channel) => "Thanked {by_way_of(channel)}"
    :update(channel) => "Heard an update {by_way_of(channel)}"
    :request(some(amount)) => "Was asked for {money(ours, amount)}"
    :request(none) => "Was asked for a gift"
    :answer(:declined) => "Said not this time"
    :answer(:no_reply) => "Didn't reply"
  }
}

table by_way_of(channel: Channel) -> Str {
  :call   => "by phone"
  :letter => "by letter"
  :email  => "by email"
  :visit  => "in person"
}

table emblem(event: Event) -> (Literal, icons.Drawing) {
  :gift(_)    => ("tone-gift", icons.gift)
  :thanks(_)  => ("tone-thank", icons.heart)
  :update(_)  => ("tone-update", icons.sprout)
  :request(_) => ("tone-ask", icons.hand_heart)
  :answer(_)  => ("tone-quiet", icons.message_circle)
}

// A donor's history, newest first.
import icons { Icon }
import locale
import ../../src/charity { Charity }
import ../../src/history { Channel, Event }
import ../../src/timeline { Line }
import ./words { money }

pub view HistoryList(lines: List<Line>, ours: Charity) {
  if lines.is_empty() { <p class="empty">"Nothing has been logged yet."</p> }
  <ol class="history">
    for line in lines { <HistoryRow line={line} ours={ours}/> }
  </ol>
}

view HistoryRow(line: Line, ours: Charity) {
  live title = headline(line.event, ours)

  <li class.struck={line.struck_by is not none}>
    (tone, icon) = emblem(line.event)
    <span class="medal {tone}"><Icon name={icon}/></span>
    <div class="entry">
      <strong>{@title}</strong>
      <small class="muted">
        "{locale.date(line.day)} · {line.author}"
        if line.struck_by is some(name) { " · struck out by {name}" }
      </small>
      if not line.note.is_blank() { <p>{line.note}</p> }
      if line.is_out_of_turn {
        <span class="badge warning">"Out of turn, so it doesn't count"</span>
      }
    </div>
  </li>
}

fn headline(event: Event, ours: Charity) -> Text {
  match event {
    :gift(amount) => "Gave {money(ours, amount)}"
    :thanks(channel) => "Thanked {by_way_of(channel)}"
    :update(channel) => "Heard an update {by_way_of(channel)}"
    :request(some(amount)) => "Was asked for {money(ours, amount)}"
    :request(none) => "Was asked for a gift"
    :answer(:declined) => "Said not this time"
    :answer(:no_reply) => "Didn't reply"
  }
}

table by_way_of(channel: Channel) -> Str {
  :call   => "by phone"
  :letter => "by letter"
  :email  => "by email"
  :visit  => "in person"
}

table emblem(event: Event) -> (Literal, icons.Drawing) {
  :gift(_)    => ("tone-gift", icons.gift)
  :thanks(_)  => ("tone-thank", icons.heart)
  :update(_)  => ("tone-update", icons.sprout)
  :request(_) => ("tone-ask", icons.hand_heart)
  :answer(_)  => ("tone-quiet", icons.message_circle)
}

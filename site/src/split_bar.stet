// Drawings of how a sum of giving divides between those who are owed and those who aren't.
import locale
import ../../src/charity { Charity }
import ../../src/giving { Split }
import ../../src/history { Money }
import ./words { money }

data Part { key label: Text, tone: Literal, amount: Money }

fn parts(split: Split) -> List<Part> {
  [
    Part { label: "Owed thanks", tone: "tone-thank", amount: split.owed_thanks },
    Part { label: "Owed an update", tone: "tone-update", amount: split.owed_update },
    Part { label: "Thanked and updated", tone: "tone-ask", amount: split.cared_for },
  ]
}

fn fraction(amount: Money, total: Money) -> F64 {
  if total == 0 { 0.0 } else { F64(amount.units) / F64(total.units) }
}

// This never rounds to none or to all, which would say that nobody is owed, or that everyone is.
pub fn percent_text(amount: Money, total: Money) -> Text {
  share = fraction(amount, total)
  if 0.0 < share < 0.01 { return "under 1%" }
  if 0.99 < share < 1.0 { return "over 99%" }
  locale.percent(share)
}

pub view SplitBar(split: Split, is_large: Bool = false) {
  <div
    class="bar"
    class.large={is_large}
    role="img"
    aria-label="{percent_text(split.owed, split.total)} is from people who are owed"
  >
    for part in parts(split) if part.amount > 0 {
      <span
        class={part.tone}
        style.width="{(100.0 * fraction(part.amount, split.total)).round()}%"
      ></span>
    }
  </div>
}

pub view SplitLegend(split: Split, ours: Charity) {
  <dl class="legend">
    for part in parts(split) {
      <div class={part.tone}>
        <dt>{part.label}</dt>
        <dd>
          "{money(ours, part.amount)} "
          <small class="muted">{percent_text(part.amount, split.total)}</small>
        </dd>
      </div>
    }
  </dl>
}

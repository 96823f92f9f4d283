// A donor's next proper step, and how far they've come from their latest gift toward a request.
import icons { Icon }
import locale
import time { Date }
import ../../src/charity { Charity }
import ../../src/standing { Step }
import ../../src/summary { Summary }
import ./errands { Errand, ErrandButton }
import ./words { money, step_label, step_tone, welcome_text }

pub view NextStepCard(donor: Summary, ours: Charity, on.start: Errand) {
  live done = donor.follow_up

  <div class="card next-step {step_tone(donor.step)}">
    <div class="lead">
      <div>
        <small>"Next step"</small>
        <h2>{step_label(donor.step)}</h2>
        <p class="muted">{advice(donor.step)}</p>
      </div>
      <ErrandButton donor={donor} class="primary" on.start={on.start(value)}/>
    </div>
    <ol class="path">
      <Stage
        title="Latest gift"
        tone="tone-gift"
        icon={icons.gift}
        day={@done.gave}
        otherwise="None yet"
      />
      <Stage
        title="Thank-you"
        tone="tone-thank"
        icon={icons.heart}
        day={@done.thanked}
        is_next={donor.step is :thank}
        otherwise={if donor.step is :thank { "Owed" } else { "After a gift" }}
      />
      <Stage
        title="Update"
        tone="tone-update"
        icon={icons.sprout}
        day={@done.updated}
        is_next={donor.step is :update}
        otherwise={if donor.step is :update { "Owed" } else { "After the thank-you" }}
      />
      <Stage
        title={if donor.step is :await_answer { "Request opened" } else { "Request welcome" }}
        tone="tone-ask"
        icon={icons.hand_heart}
        day={if donor.step is :await_answer { donor.asked } else { none }}
        is_next={donor.step is :ask}
        otherwise={welcome_text(donor, ours.today)}
      />
    </ol>
  </div>
}

table advice(step: Step) -> Str {
  :thank        => "Their latest gift hasn't been acknowledged. Thank them, and ask for nothing."
  :update       => "They've been thanked. Now tell them what their gift did."
  :ask          => "They've been thanked, and have heard what their gift did."
  :await_answer => "A request is open. A gift will close it, or you can log their answer."
  :wait         => "Nothing is owed. Leave them in peace until a request is welcome."
  :never_ask    => "Nothing is owed, and they don't want to be asked for money."
  :await_gift   => "The steps begin when their first gift is recorded."
}

// A stage is done if it has a day.
view Stage(
  title: Str,
  tone: Literal,
  icon: icons.Drawing,
  day: Date?,
  is_next: Bool = false,
  otherwise: Str,
) {
  <li class={tone} class.done={day is not none} aria-current={if is_next { "step" }}>
    <span class="medal">
      <Icon name={if day is none { icon } else { icons.check }}/>
    </span>
    <strong>{title}</strong>
    <span class="when muted">{day.map(it => locale.date(it)) else otherwise}</span>
  </li>
}

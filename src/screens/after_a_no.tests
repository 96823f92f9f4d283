// A donor who says no is left in peace.
import test_tabs { css }
import server/scenarios
import ../books { answered_late, wait_until }
import ../donors { summary_of }
import ../main { play }
import ../requests { ask }

with scenarios, test_tabs

test "the days between requests count from a no" {
  play(() => {
    (_, ann, ruth) = answered_late(:declined)
    tab = ann.open_tab("/donors/{ruth}")
    expect tab.texts(css(".next-step h2")) == ["Quiet time"]
    expect tab.texts(css(".path .when"))[3] == "Aug 29, 2027"
    tab.close()

    expect ask(wait_until("2027-08-28").1, ruth) fails e
      and e.message == "It's too soon. Ruth can be asked from August 29, 2027."
    ask(wait_until("2027-08-29").1, ruth)
  })
}

test "no reply starts no quiet time" {
  play(() => {
    (_, ann, ruth) = answered_late(:no_reply)
    expect summary_of(ann, ruth).step is :ask
  })
}

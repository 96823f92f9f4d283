import server/scenarios { kill, start, wait }
import ./account { coordinator }
import ./books { busy_book }
import ./charity { change_settings, Settings }
import ./main { play }

with scenarios

test "last year's giving is divided by what each donor is owed today" {
  play(() => {
    (cora, ann, _) = busy_book()
    last_year = cora.send(Server.giving.overview(:last_year))
    expect last_year.year == 2026
    expect last_year.split == Split {
      total: 7_550.50,
      owed: 550.50,
      owed_thanks: 150.50,
      owed_update: 400,
      cared_for: 7_000,
      donor_count: 6,
      owed_count: 3,
    }

    expect last_year.shares.map(it => "{it.volunteer} {it.split.owed} of {it.split.total}")
      == ["Ann 520.50 of 1520.50", "Bo 0.00 of 6000.00", "Unassigned 30.00 of 30.00"]
    expect cora.send(Server.giving.overview(:this_year)).split.owed == 16
    expect ann.send(Server.giving.overview(:last_year)) fails e and e.kind is :forbidden
  })
}

test "an empty book has no giving" {
  play(() => {
    last_year = coordinator().send(Server.giving.overview(:last_year))
    expect last_year.split.total == 0 and last_year.shares.is_empty()
  })
}

test "the year turns at midnight in the charity's own time zone" {
  play(() => {
    change_settings(coordinator(), Settings { time_zone: "Pacific/Auckland" })
    kill()
    wait(24h * 305 + 1h)  // It's then 11 at night on December 31 in Auckland.
    start([])
    cora = coordinator()
    expect cora.send(Server.giving.overview(:last_year)).year == 2026
    wait(1h)
    expect cora.send(Server.giving.overview(:last_year)).year == 2027
  })
}

// One donor: what to do next, how to reach them, and all that has happened.
import avatar { Avatar }
import ../../src/account
import ../../src/charity
import ../../src/timeline
import ./donor_facts { DonorFacts }
import ./history_list { HistoryList }
import ./layout { Shell }
import ./next_step_card { NextStepCard }

view DonorScreen(id: Text) at "/donors/{id}" in Shell {
  live me = await Server.account.me()
  live ours = await Server.charity.current()
  live profile = await Server.timeline.profile(id)
  live donor = @profile.summary
  live is_coordinator = @me.role is :coordinator

  <title>{@donor.name}</title>
  <main class="flow">
    <header>
      <Avatar name={@donor.name}/>
      <h1>{@donor.name}</h1>
    </header>
    <NextStepCard donor={@donor} ours={@ours}/>
    <div class="columns">
      <div class="wide stack">
        <h2>"History"</h2>
        <HistoryList lines={@profile.lines} ours={@ours}/>
      </div>
      <DonorFacts profile={@profile} ours={@ours} is_coordinator={@is_coordinator}/>
    </div>
  </main>
}

// One donor: what to do next, how to reach them, and all that has happened.
import avatar { Avatar }
import icons { Icon }
import widgets/menus
import ../../src/account
import ../../src/charity
import ../../src/timeline
import ./donor_facts { DonorFacts }
import ./errands { Errand, ErrandDialog }
import ./gift_forms { RecordGiftButton }
import ./history_list { HistoryList }
import ./layout { Shell }
import ./next_step_card { NextStepCard }

view DonorScreen(id: Text) at "/donors/{id}" in Shell {
  live me = await Server.account.me()
  live ours = await Server.charity.current()
  live profile = await Server.timeline.profile(id)
  live donor = @profile.summary
  live is_coordinator = @me.role is :coordinator
  var errand: Errand? = none

  <title>{@donor.name}</title>
  <main class="flow">
    <header>
      <Avatar name={@donor.name}/>
      <h1>{@donor.name}</h1>
      if @is_coordinator {
        <RecordGiftButton key={id} donor={@donor} ours={@ours}/>
      }
    </header>
    <NextStepCard donor={@donor} ours={@ours} on.start={@errand = value}/>
    <div class="columns">
      <div class="wide stack">
        <div class="row">
          <h2>"History"</h2>
          <menus.Menu class="ghost small end">
            view label() { <Icon name={icons.plus}/>"Log a contact" }
            <menus.MenuItem on.click={@errand = :thanks}>"A thank-you"</menus.MenuItem>
            <menus.MenuItem on.click={@errand = :update}>"An update"</menus.MenuItem>
            if @donor.asked is not none {
              <menus.MenuItem on.click={@errand = :answer}>"An answer"</menus.MenuItem>
            }
          </menus.Menu>
        </div>
        <HistoryList donor_id={id} lines={@profile.lines} ours={@ours}/>
      </div>
      <DonorFacts profile={@profile} ours={@ours} is_coordinator={@is_coordinator}/>
    </div>
  </main>
  if @errand is some(errand) {
    <ErrandDialog
      key={@donor.id}
      errand={errand}
      donor={@donor}
      ours={@ours}
      on.close={@errand = none}
    />
  }
}

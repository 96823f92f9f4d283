// How to reach a donor, what they've wished, and who looks after them.
import locale
import router
import widgets/dialog
import ../../src/charity { Charity }
import ../../src/donors
import ../../src/timeline { Profile }
import ./donor_forms { AssignDialog, EditDonorDialog }
import ./phone_link { PhoneLink }
import ./words { money }

pub view DonorFacts(profile: Profile, ours: Charity, is_coordinator: Bool) {
  live donor = profile.summary
  live details = profile.details
  var is_editing = false
  var is_assigning = false

  fn remove() {
    if await dialog.confirm(
      "Remove {@donor.name} from the book?",
      accept: "Remove",
      is_destructive: true,
    ) {
      await Server.donors.remove(@donor.id)
      router.replace("/donors")
    }
  }

  <aside class="card stack">
    <dl class="facts">
      if not @details.phone.is_blank() {
        <Fact label="Phone"><PhoneLink phone={@details.phone}/></Fact>
      }
      if not @details.email.is_blank() {
        <Fact label="Email"><a href="mailto:{@details.email}">{@details.email}</a></Fact>
      }
      if not @details.address.is_blank() { <Fact label="Address">{@details.address}</Fact> }
      if not @details.about.is_blank() { <Fact label="Good to know">{@details.about}</Fact> }
      if @details.wishes.never_ask {
        <Fact label="Their wish">"Never to be asked"</Fact>
      } else if @details.wishes.not_before is some(day) and day > ours.today {
        <Fact label="Their wish">"No request before {locale.date(day)}"</Fact>
      }
      <Fact label="Volunteer">{@donor.volunteer}</Fact>
      <Fact label="Given in all">{money(ours, profile.total_given)}</Fact>
    </dl>
    <div class="row">
      <button class="small" on.click={@is_editing = true}>"Edit details"</button>
      if is_coordinator {
        <button class="small" on.click={@is_assigning = true}>"Change volunteer"</button>
        if profile.lines.all(line => line.struck_by is not none) {
          <button class="small ghost" on.click={await remove()}>"Remove donor"</button>
        }
      }
    </div>
  </aside>
  if @is_editing {
    <EditDonorDialog
      id={@donor.id}
      details={@details}
      may_rename={is_coordinator}
      on.close={@is_editing = false}
    />
  }
  if @is_assigning {
    <AssignDialog chosen={[@donor]} on.close={@is_assigning = false}/>
  }
}

view Fact(label: Str, children: view()) {
  <div><dt>{label}</dt><dd>children()</dd></div>
}

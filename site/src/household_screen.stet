// Who is in the household. The cook also gets the forms that add people.
import widgets/toasts
import ../../src/household { Member }
import ../../src/people
import ./layout { Field, Shell }
import ./member_row { MemberRow }
import ../../src/account

view HouseholdScreen() at "/household" in Shell {
  live me = await Server.account.me()
  live everyone = await Server.household.everyone()
  live helpers = @everyone.filter(member => member.helper_id is none and not member.has_left)

  <title>"Household"</title>
  <header><hgroup><h1>"Household"</h1><p>"Everyone whose tin may need filling"</p></hgroup></header>
  <div class="two-columns">
    <div class="card">
      <ul class="list members">
        for member in @everyone if @me.is_cook or not member.has_left {
          <MemberRow
            member={member}
            everyone={@everyone}
            helpers={@helpers}
            may_manage={@me.is_cook and not member.is_me}
          />
        }
      </ul>
    </div>
    if @me.is_cook {
      <div class="stack"><InviteForm/><DependantForm helpers={@helpers}/></div>
    }
  </div>
}

view InviteForm() {
  <form
    class="card"
    on.submit={
      await Server.people.invite(form)
      form.reset()
      toasts.show("The invitation is on its way.", kind: :success)
    }
  >
    <h2>"Invite someone"</h2>
    <p class="muted">"They get an email with a link to choose a password."</p>
    <Field label="Their name" name="name" required autocomplete="off"/>
    <Field label="Their email" name="email" type="email" required autocomplete="off"/>
    <button class="primary">"Invite"</button>
  </form>
}

view DependantForm(helpers: List<Member>) {
  <form
    class="card"
    on.submit={
      _ = await Server.household.add_dependant(form)
      form.reset()
    }
  >
    <h2>"Add someone with no phone"</h2>
    <p class="muted">"A small child or a grandparent gets a tin, and someone ticks for them."</p>
    <Field label="Name on the tin" name="name" required autocomplete="off"/>
    <label>
      "Who ticks for them"
      <select name="helper_id">
        for member in helpers { <option value={member.id}>{member.details.name}</option> }
      </select>
    </label>
    <button>"Add to the household"</button>
  </form>
}

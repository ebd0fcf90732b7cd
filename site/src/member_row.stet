// One person on the household's list.
import avatar { Avatar }
import calls
import editing { Draft }
import icons { Icon }
import widgets/dialog
import widgets/menus
import ../../src/household { Member }
import ../../src/people
import ./layout { Field }
import ./skips_dialog { SkipsDialog }
import ./step_down_dialog { StepDown, StepDownDialog }
import ./taste_views { TasteLines, TastesDialog }
import ./words

pub view MemberRow(
  member: Member,
  everyone: List<Member>,
  helpers: List<Member>,
  may_manage: Bool,
) {
  live name = member.details.name
  live decision = calls.deciding_on(member.details)
  var is_editing = false
  var is_marking = false
  var is_skipping = false
  var step_down: StepDown? = none

  <li tabindex="-1">
    <Avatar name={@name}/>
    <div class="about">
      <b>{@name}</b>
      <small>{describe(member, helpers)}</small>
      if member.account is some(account) { <small>{account.email}</small> }
      <TasteLines member={member}/>
      if not member.skipped.is_empty() {
        <small class="skips">"Skipping: {words.dates(member.skipped)}"</small>
      }
    </div>
    if member.is_cook { <span class="badge primary">"Cook"</span> }
    if member.account?.is_invited == true { <span class="badge warning">"Invited"</span> }
    if member.may_edit {
      <menus.Menu class="ghost icon" aria-label="Options for {@name}">
        view label() { <Icon name={icons.ellipsis}/> }
        <menus.MenuItem on.click={@is_editing = true}>"Edit details"</menus.MenuItem>
        if member.may_tick {
          <menus.MenuItem on.click={@is_marking = true}>"Edit tastes"</menus.MenuItem>
          <menus.MenuItem on.click={@is_skipping = true}>"Skip some days"</menus.MenuItem>
        }
        if may_manage and member.helper_id is none {
          <AccountItems member={member} on.step_down={@step_down = value}/>
        }
        if may_manage and member.helper_id is not none {
          <HelperItems member={member} helpers={helpers}/>
          <menus.MenuItem on.click={await remove_dependant(member.id, @decision.seen)}>
            "Remove from the household"
          </menus.MenuItem>
        }
      </menus.Menu>
    }
    if @is_editing {
      <DetailsDialog member={member} on.close={@is_editing = false}/>
    }
    if @is_marking {
      <TastesDialog member={member} on.close={@is_marking = false}/>
    }
    if @is_skipping {
      <SkipsDialog member={member} on.close={@is_skipping = false}/>
    }
    if @step_down is some(step) {
      <StepDownDialog cook={member} step={step} everyone={everyone} on.close={@step_down = none}/>
    }
  </li>
}

fn describe(member: Member, helpers: [Member]) -> Text {
  if member.has_left { return "Has left" }
  habit = if member.details.takes_tiffin { "Takes a tiffin" } else { "Usually takes no tiffin" }
  helper_id = member.helper_id else return habit
  helper_name: Text =
    helpers.first_where(other => other.id == helper_id)?.details.name else "The cook"
  "{habit} · {helper_name} ticks for them"
}

fn remove_dependant(id: Text, seen: calls.Seen<household.Details>) {
  question = "Remove {seen.value.name} from the household?"
  if await dialog.confirm(question, accept: "Remove", is_destructive: true) {
    await Server.household.remove_dependant(id, seen)
  }
}

view HelperItems(member: Member, helpers: List<Member>) {
  for other in helpers {
    <menus.RadioItem
      checked={member.helper_id == other.id}
      on.click={await Server.household.set_helper(member.id, other.id)}
    >
      "Have {other.details.name} tick for them"
    </menus.RadioItem>
  }
}

view AccountItems(member: Member, on.step_down: StepDown) {
  if member.account?.is_invited == true {
    <menus.MenuItem on.click={await Server.people.withdraw(member.id)}>
      "Withdraw the invitation"
    </menus.MenuItem>
  } else if member.has_left {
    <menus.MenuItem on.click={await Server.people.set_disabled(member.id, false)}>
      "Welcome them back"
    </menus.MenuItem>
  } else if member.is_cook {
    <menus.MenuItem on.click={on.step_down(:become_family)}>
      "Stop them being a cook"
    </menus.MenuItem>
    <menus.MenuItem on.click={on.step_down(:leave)}>"Mark them as having left"</menus.MenuItem>
  } else {
    <menus.MenuItem on.click={await make_cook(member)}>"Make them a cook too"</menus.MenuItem>
    <menus.MenuItem on.click={await Server.people.set_disabled(member.id, true)}>
      "Mark them as having left"
    </menus.MenuItem>
  }
}

fn make_cook(member: Member) {
  detail = "They'll be able to do all that you can, including removing you."
  if await dialog.confirm("Make {member.details.name} a cook?", detail, accept: "Make a cook") {
    await Server.people.set_role(member.id, :cook)
  }
}

view DetailsDialog(member: Member, on.close) {
  var draft = Draft.of(member.details)

  <dialog.Dialog aria-label="Details" on.close={on.close()}>
    <form
      edits={edit @draft}
      key={member.id}
      on.submit={
        await Server.household.update(member.id, form)
        on.close()
      }
    >
      <h2>"{member.details.name}'s details"</h2>
      <Field label="Name" value={edit @draft.name} required/>
      <label>
        <input type="checkbox" role="switch" checked={edit @draft.takes_tiffin}/>
        "Usually takes a tiffin"
      </label>
      <footer>
        <button type="button" on.click={on.close()}>"Cancel"</button>
        <button class="primary">"Save"</button>
      </footer>
    </form>
  </dialog.Dialog>
}

// Asks before a cook is removed or made family.
import widgets/dialog
import ../../src/household { Member }
import ../../src/people
import ./words

pub type StepDown = leave | become_family

// The lists follow the household while the question is open. The answer doesn't depend on them, or
// a cook could put off their removal by sending invitations.
pub view StepDownDialog(cook: Member, step: StepDown, everyone: List<Member>, on.close) {
  live name = cook.details.name
  live invitee_ids = cook.account?.invitee_ids else []
  live invitees = everyone.filter(member => @invitee_ids.has(member.id))
  live other_cooks = everyone.filter(member => {
    member.is_cook and member.id != cook.id and member.account?.is_invited == false
  })

  live question: Text = match step {
    :leave => "Mark {@name} as having left?"
    :become_family => "Stop {@name} being a cook?"
  }

  <dialog.AlertDialog aria-label={@question} on.close={on.close()}>
    <form
      class="step-down"
      on.submit={
        match step {
          :leave => await Server.people.set_disabled(cook.id, true)
          :become_family => await Server.people.set_role(cook.id, :family)
        }
        on.close()
      }
    >
      <h2>{@question}</h2>
      if @invitees.is_empty() {
        <p>"No invitations will end."</p>
      } else {
        <p>"Invitations that will end: {names(@invitees)}"</p>
      }
      <p>"Cooks who will remain: {names(@other_cooks)}"</p>
      <footer>
        <button type="button" on.click={on.close()}>"Cancel"</button>
        <button class="danger">
          if step is :leave { "Mark as having left" } else { "Make them family" }
        </button>
      </footer>
    </form>
  </dialog.AlertDialog>
}

fn names(members: [Member]) -> Text { words.list(members.map(member => "{member.details.name}")) }

// The forms that offer a second dating, and decide on one.
import calls
import editing { Draft }
import widgets/toasts
import ../../share/catalog { Note }
import ../../share/finds { Dating }
import ../../src/groups { GroupSummary }
import ../../src/proposals { ShownProposal }
import ./forms { FormButtons, FormDialog }
import ./range_fields { RangeFields }

pub view OfferDialog(group: GroupSummary, on.close) {
  live decision = calls.deciding_on(group)
  var draft = Draft<Dating>.blank()

  <FormDialog title="A second dating for {group.finds.description}" on.close={on.close()}>
    <form
      edits={edit @draft}
      key={group.id}
      on.submit={
        _ = await Server.proposals.offer(@decision.seen, form)
        on.close()
      }
    >
      <p>
        "The chart will go on using "
        <strong>{group.range.label()}</strong>
        " until a curator accepts yours."
      </p>
      <RangeFields range={edit @draft.range}/>
      <div>
        <label>"Your reasons" <textarea value={edit @draft.reason} required></textarea></label>
      </div>
      <FormButtons submit="Send to the curator" on.cancel={on.close()}/>
    </form>
  </FormDialog>
}

pub view DecisionForm(proposal: ShownProposal) {
  live decision = calls.deciding_on(proposal.question)
  live subject = "{proposal.offered.author}'s dating of {proposal.question.group.finds.description}"

  // The note is a textarea, since Enter in an input would press the first button.
  <form class="decision-form" on.submit={await decide(@decision.seen, form)}>
    <textarea
      name="note"
      rows="1"
      aria-label="Note on {@subject}"
      placeholder="Add a note (optional)"
    ></textarea>
    <button name="is_accepted" value="false" aria-label="Decline {@subject}">"Decline"</button>
    <button name="is_accepted" value="true" class="primary" aria-label="Accept {@subject}">
      "Accept"
    </button>
  </form>
}

fn decide(seen: calls.Seen<proposals.DecisionBasis>, is_accepted: Bool, note: Note) {
  await Server.proposals.decide(seen, is_accepted, note)
  toasts.show(
    if is_accepted {
      "Accepted. The chart now uses those dates."
    } else {
      "Declined. The chart stays as it was."
    }
  )
}

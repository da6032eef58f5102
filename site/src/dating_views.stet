// Shows a dating: its years, its reasons, whose it is and what became of it.
import widgets/dialog
import widgets/relative_time { RelativeTime }
import ../../share/years { DateRange }
import ../../src/groups { ShownDating }
import ../../src/proposals { ShownProposal, Standing }
import ./proposal_forms { DecisionForm }
import ./range_strip { RangeStrip }

pub table badge_text(standing: Standing) -> Str {
  :waiting  => "Waiting"
  :accepted => "In the chart"
  :replaced => "Replaced"
  :declined => "Declined"
}

pub view StandingBadge(standing: Standing) {
  <span class="badge" class.warning={standing is :waiting} class.success={standing is :accepted}>
    {badge_text(standing)}
  </span>
}

pub view DatingEntry(shown: ShownDating, standing: Standing, scale: DateRange, children: view()) {
  <div class="dating" class.set-aside={standing is :replaced | :declined}>
    <RangeStrip range={shown.dating.range} scale={scale}/>
    <StandingBadge standing={standing}/>
    if not shown.dating.reason.is_blank() { <p class="note">{shown.dating.reason}</p> }
    <small class="muted">"{shown.author}, " <RelativeTime at={shown.at} is_past={true}/></small>
    children()
  </div>
}

pub view ProposalEntry(proposal: ShownProposal, scale: DateRange) {
  action withdraw() {
    skip if running

    if await dialog.confirm("Withdraw your dating?", accept: "Withdraw", is_destructive: true) {
      await Server.proposals.withdraw(proposal.question.id)
    }
  }

  <DatingEntry shown={proposal.offered} standing={proposal.standing} scale={scale}>
    if proposal.decision is some(decision) {
      <small class="muted note decision">
        if proposal.standing is :declined { "Declined" } else { "Accepted" }
        " by {decision.curator}"
        if not decision.note.is_blank() { ": {decision.note}" }
      </small>
    }
    if proposal.may_decide { <DecisionForm proposal={proposal}/> }
    if proposal.may_withdraw {
      <div><button class="small" on.click={withdraw()}>"Withdraw my dating"</button></div>
    }
  </DatingEntry>
}

// One group of finds on its box's screen, with every dating that it has been given.
import calls
import ../../share/years { DateRange }
import ../../src/groups { ShownGroup }
import ../../src/proposals { ShownProposal }
import ./dating_views { DatingEntry, ProposalEntry }
import ./forms { confirm_removal }
import ./group_forms { AmendDialog, CorrectDialog }
import ./proposal_forms { OfferDialog }

pub view GroupCard(group: ShownGroup, offered: List<ShownProposal>, scale: DateRange) {
  live finds = group.summary.finds
  live is_replaced = offered.any(proposal => proposal.standing is :accepted)

  <article class="card stack group" tabindex="-1">
    <header class="row">
      <hgroup>
        <h2>{@finds.description}</h2>
        <p>
          "{@finds.count.with_noun("object", "objects")} · {@finds.material.label}"
          if group.amended_by is some(curator) { " · corrected by {curator}" }
        </p>
      </hgroup>
      <GroupButtons group={group}/>
    </header>
    <DatingEntry
      shown={group.first}
      standing={if @is_replaced { :replaced } else { :accepted }}
      scale={scale}
    />
    for proposal in offered key proposal.question.id {
      <ProposalEntry proposal={proposal} scale={scale}/>
    }
  </article>
}

type OpenDialog = correct | amend | offer

view GroupButtons(group: ShownGroup) {
  live name = group.summary.finds.description
  live decision = calls.deciding_on(group.record)
  var open_dialog: OpenDialog? = none

  action remove() {
    skip if running

    detail = "Its objects will leave the chart, and its datings will be lost."
    if await confirm_removal(@name, detail: detail) { await Server.groups.remove(@decision.seen) }
  }

  <div class="row end">
    if group.may_redate {
      <button
        class="small"
        aria-label="Offer a second dating for {@name}"
        on.click={@open_dialog = :offer}
      >
        "Offer a second dating"
      </button>
    }
    if group.may_correct or group.may_amend {
      <button
        class="ghost small"
        aria-label="Correct {@name}"
        on.click={@open_dialog = if group.may_correct { :correct } else { :amend }}
      >
        "Correct"
      </button>
    }
    if group.may_remove {
      <button class="ghost small" aria-label="Remove {@name}" on.click={remove()}>"Remove"</button>
    }
  </div>
  if @open_dialog is some(which) {
    match which {
      :correct => <CorrectDialog group={group} on.close={@open_dialog = none}/>
      :amend => <AmendDialog group={group} on.close={@open_dialog = none}/>
      :offer => <OfferDialog group={group.summary} on.close={@open_dialog = none}/>
    }
  }
}

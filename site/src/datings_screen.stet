// The second datings that are waiting for a curator, and those that have been decided.
import widgets/tabs
import ../../src/proposals { ShownProposal }
import ./dating_views { DatingEntry, ProposalEntry }
import ./decided_table { DecidedTable }
import ./layout { Shell }

table Tab | label: Str {
  waiting | "Waiting"
  decided | "Decided"
}

view DatingsScreen(edit show: Tab = :waiting) at "/datings" in Shell {
  live waiting = await Server.proposals.list(true)

  <title>"Second datings"</title>
  <header>
    <hgroup>
      <h1>"Second datings"</h1>
      <p>"A second dating changes the chart only when a curator accepts it."</p>
    </hgroup>
  </header>
  <tabs.Tabs
    id="datings"
    aria-label="Datings"
    items={Tab.all}
    selected={@show}
    on.select={@show = value}
  >
    view label(tab) { {tab.label} }
  </tabs.Tabs>
  <tabs.Panel id="datings">
    if @show is :decided { <DecidedTable/> }

    // This is hidden and not removed, so that a note that's being written stays.
    <div hidden={@show is :decided}>
      if @waiting.is_empty() {
        <p class="empty">"Nothing is waiting for a decision."</p>
      } else {
        <div class="queue">
          for proposal in @waiting key proposal.question.id { <WaitingCard proposal={proposal}/> }
        </div>
      }
    </div>
  </tabs.Panel>
}

// Puts the dates that were offered under those in the chart, to the same scale.
view WaitingCard(proposal: ShownProposal) {
  live group = proposal.question.group
  live scale = @group.range.widened_to([proposal.offered.dating.range])

  <article class="card stack group">
    <header>
      <hgroup>
        <h2>{@group.finds.description}</h2>
        <p>
          "{@group.finds.count.with_noun("object", "objects")} · {@group.finds.material.label} · "
          <a href="/boxes/{proposal.box_id}">{proposal.box_name}</a>
        </p>
      </hgroup>
    </header>
    <DatingEntry shown={proposal.charted} standing={:accepted} scale={@scale}/>
    <ProposalEntry proposal={proposal} scale={@scale}/>
  </article>
}

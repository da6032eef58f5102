// The second datings that are waiting for a curator, and those that have been decided.
import calls
import locale
import widgets/tabs
import ../../src/batch
import ../../src/proposals { ShownProposal }
import ../../src/waiting { Author }
import ./batch_dialog { Asking, BatchDialog }
import ./dating_views { DatingEntry, ProposalEntry }
import ./decided_table { DecidedTable }
import ./layout { Shell }
import ./pager { Pager }

const none_waiting = "That author has nothing waiting."

table Tab | label: Str {
  waiting | "Waiting"
  decided | "Decided"
}

view DatingsScreen(
  edit show: Tab = :waiting,
  edit author: Text? = none,
  edit page: Int = 1,
) at "/datings" in Shell {
  live authors = await Server.waiting.authors()
  live shown = await Server.waiting.page(@author, @page)
  var asking: Asking? = none

  fn narrow_to(author_id: Text?) { (@author, @page) = (author_id, 1) }

  // Only the last press is asked about, so no late reply can open a second question.
  action ask(author_id: Text, is_accepted: Bool) {
    restart if running

    batch = await Server.batch.ask(author_id) else fail calls.not_found(none_waiting)
    @asking = Asking { batch, is_accepted }
  }

  <title>"Second datings"</title>
  <header>
    <hgroup>
      <h1>"Second datings"</h1>
      <p>"A second dating changes the chart only when a curator accepts it."</p>
    </hgroup>
  </header>
  <tabs.Tabs
    id="datings"
    aria-label="Datings"
    items={Tab.all}
    selected={@show}
    on.select={@show = value}
  >
    view label(tab) { {tab.label} }
  </tabs.Tabs>
  <tabs.Panel id="datings">
    if @show is :decided { <DecidedTable/> }

    // This is hidden and not removed, so that a note that's being written stays.
    <div class="stack" hidden={@show is :decided}>
      if not @authors.is_empty() {
        <div class="row queue-tools">
          <AuthorChoice authors={@authors} chosen={@author} on.choose={narrow_to(value)}/>
          if @authors.first_where(it => it.id == @author) is some(chosen) and chosen.may_decide {
            <div class="row end" aria-busy={ask.running}>
              <button on.click={ask(chosen.id, false)}>"Decline all"</button>
              <button on.click={ask(chosen.id, true)}>"Accept all"</button>
            </div>
          }
        </div>
      }
      if @authors.is_empty() {
        <p class="empty">"Nothing is waiting for a decision."</p>
      } else if @shown.datings.is_empty() {
        <p class="empty">{none_waiting}</p>
      }
      <WaitingCards datings={@shown.datings}/>
      <Pager
        number={@shown.number}
        page_count={@shown.page_count}
        label="Pages of waiting datings"
        on.turn={@page = value}
      />
    </div>
  </tabs.Panel>

  // This outlasts the buttons, which go as soon as the author has nothing waiting.
  if @asking is some(open) {
    <BatchDialog
      asking={open}
      on.decided={
        @asking = none
        narrow_to(none)
      }
      on.close={@asking = none}
    />
  }
}

// The chosen author may have none left, and is then still an option, so that no filter is unseen.
view AuthorChoice(authors: List<Author>, chosen: Text?, on.choose: Text?) {
  <label>
    "Author"
    <select value={chosen} on.change={on.choose(value)}>
      <option value="">"Everyone ({authors.sum(it => it.datings).with_commas()})"</option>
      for author in by_title(authors) {
        <option value={author.id}>"{author.title} ({author.datings.with_commas()})"</option>
      }
      if chosen is some(id) and not authors.any(it => it.id == id) {
        <option value={id}>"Someone who has none waiting"</option>
      }
    </select>
  </label>
}

fn by_title(take authors: List<Author>) -> List<Author> {
  locale.sort_by(edit authors, author => author.title)
  authors
}

// A card whose note has been begun is hidden and not removed when it leaves the page, so that the
// note is there if it comes back.
view WaitingCards(datings: List<ShownProposal>) {
  var begun: List<ShownProposal> = []
  live ids = datings.map(it => it.question.id)
  live drawn = datings + @begun.filter(it => not @ids.has(it.question.id))

  <div class="queue">
    for proposal in @drawn key proposal.question.id {
      <WaitingCard
        proposal={proposal}
        hidden={not @ids.has(proposal.question.id)}
        on.note={
          @begun.retain(it => it.question.id != proposal.question.id)
          if value { @begun.push(proposal) }
        }
      />
    }
  </div>
}

// Puts the dates that were offered under those in the chart, to the same scale. `on.note` says
// whether it has a note that hasn't been sent.
view WaitingCard(proposal: ShownProposal, on.note: Bool, ...article) {
  var has_note = false
  live group = proposal.question.group
  live scale = @group.range.widened_to([proposal.offered.dating.range])

  // If the field's own handler changed the list, Stet wouldn't put the note back after a reload.
  task report_note {
    restart on @has_note

    on.note(@has_note)
  }

  <article class="card stack group" on.input={@has_note = true} on.submit={@has_note = false} ...>
    <header>
      <hgroup>
        <h2>{@group.finds.description}</h2>
        <p>
          "{@group.finds.count.with_noun("object", "objects")} · {@group.finds.material.label} · "
          <a href="/boxes/{proposal.box_id}?group={@group.id}">{proposal.box_name}</a>
        </p>
      </hgroup>
    </header>
    <DatingEntry shown={proposal.charted} standing={:accepted} scale={@scale}/>
    <ProposalEntry proposal={proposal} scale={@scale}/>
  </article>
}

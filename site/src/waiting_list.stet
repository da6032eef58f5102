// The second datings that are waiting for a curator: everyone's or one author's, a page at a time.
import locale
import ../../src/proposals { ShownProposal }
import ../../src/waiting { Author, WaitingPage }
import ./batch_question { BatchButtons, BatchDialog, batch_question, none_waiting }
import ./dating_views { DatingEntry, ProposalEntry }
import ./pager { Pager }

// `shown` is what the server sent for `author` and `page`. The list is hidden and not removed, so
// that a note that's being written stays.
pub view WaitingList(
  authors: List<Author>,
  shown: WaitingPage,
  edit author: Text?,
  edit page: Int,
  is_hidden: Bool,
) {
  live question = batch_question()

  fn narrow_to(author_id: Text?) { (@author, @page) = (author_id, 1) }

  <div class="stack" hidden={is_hidden}>
    if authors.is_empty() {
      <p class="empty">"Nothing is waiting for a decision."</p>
    } else {
      <div class="row queue-tools">
        <AuthorChoice authors={authors} chosen={@author} on.choose={narrow_to(value)}/>
        if authors.first_where(it => it.id == @author) is some(chosen) and chosen.may_decide {
          <BatchButtons question={@question} author_id={chosen.id}/>
        }
      </div>
      if shown.datings.is_empty() { <p class="empty">{none_waiting}</p> }
    }
    <WaitingCards datings={shown.datings}/>
    <Pager
      number={shown.number}
      page_count={shown.page_count}
      label="Pages of waiting datings"
      on.turn={@page = value}
    />
  </div>

  // A slow question may open once the list has been hidden, so this is outside it.
  <BatchDialog question={@question} on.decided={narrow_to(none)}/>
}

// The chosen author may have none left, and is then still an option, so that no filter is unseen.
view AuthorChoice(authors: List<Author>, chosen: Text?, on.choose: Text?) {
  <label>
    "Author"
    <select value={chosen} on.change={on.choose(value)}>
      <option value="">"Everyone ({authors.sum(it => it.datings).with_commas()})"</option>
      for author in by_title(authors) {
        <option value={author.id}>"{author.title} ({author.datings.with_commas()})"</option>
      }
      if chosen is some(id) and not authors.any(it => it.id == id) {
        <option value={id}>"Someone who has none waiting"</option>
      }
    </select>
  </label>
}

fn by_title(take authors: List<Author>) -> List<Author> {
  locale.sort_by(edit authors, author => author.title)
  authors
}

// A card whose note has been begun is hidden and not removed when it leaves the page, so that the
// note is there if it comes back.
view WaitingCards(datings: List<ShownProposal>) {
  var begun: List<ShownProposal> = []
  live ids = datings.map(it => it.question.id)
  live drawn = datings + @begun.filter(it => not @ids.has(it.question.id))

  <div class="queue">
    for proposal in @drawn key proposal.question.id {
      <WaitingCard
        proposal={proposal}
        hidden={not @ids.has(proposal.question.id)}
        on.note={
          @begun.retain(it => it.question.id != proposal.question.id)
          if value { @begun.push(proposal) }
        }
      />
    }
  </div>
}

// Puts the dates that were offered under those in the chart, to the same scale. `on.note` says
// whether it has a note that hasn't been sent.
view WaitingCard(proposal: ShownProposal, on.note: Bool, ...article) {
  var has_note = false
  live group = proposal.question.group
  live scale = @group.range.widened_to([proposal.offered.dating.range])

  // If the field's own handler changed the list, Stet wouldn't put the note back after a reload.
  task report_note {
    restart on @has_note

    on.note(@has_note)
  }

  <article class="card stack group" on.input={@has_note = true} on.submit={@has_note = false} ...>
    <header>
      <hgroup>
        <h2>{@group.finds.description}</h2>
        <p>
          "{@group.finds.count.with_noun("object", "objects")} · {@group.finds.material.label} · "
          <a href="/boxes/{proposal.box_id}?group={@group.id}">{proposal.box_name}</a>
        </p>
      </hgroup>
    </header>
    <DatingEntry shown={proposal.charted} standing={:accepted} scale={@scale}/>
    <ProposalEntry proposal={proposal} scale={@scale}/>
  </article>
}

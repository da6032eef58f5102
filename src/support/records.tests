// Adds to the archive and reads it back, by the calls that the page would make.
import calls { Seen }
import server/scenarios { TestClient }
import ../../share/amounts { one_object }
import ../../share/catalog { BoxDetails, ExcavationDetails }
import ../../share/finds { Dating, Finds, Material, Report }
import ../../share/years { between }
import ../batch { Batch }
import ../box_page { BoxPage }
import ../boxes
import ../excavations
import ../groups { ShownGroup }
import ../proposals { DecisionBasis, ShownProposal }
import ../selection { Selection }
import ../timeline
import ../waiting

// ## Excavations and boxes

pub fn add_excavation(curator: TestClient, name: Str, code: Str, region: Str = "Kent") -> Text {
  curator.send(Server.excavations.add(ExcavationDetails { name, code, region }))
}

pub fn add_box(curator: TestClient, excavation_id: Str, label: Str) -> Text {
  details = BoxDetails { label, contents: "Mixed finds", shelf: "Bay 4" }
  curator.send(Server.boxes.add(excavation_id, details))
}

// ## Groups

pub fn report(
  description: Str,
  count: Int,
  earliest: Int,
  latest: Int,
  material: Material = :pottery,
) -> Report {
  Report {
    finds: Finds { description, material, count },
    dating: Dating { range: between(earliest, latest) },
  }
}

pub const jars = report("Jars", 60, 1, 300)

pub fn all_pages(client: TestClient, box: Str) -> List<BoxPage> {
  var pages: List<BoxPage> = [client.send(Server.box_page.show(box, 1, none))]
  for number in 2..=pages[0].page_count {
    pages.push(client.send(Server.box_page.show(box, number, none)))
  }

  pages
}

pub fn groups_in(client: TestClient, box: Str) -> List<ShownGroup> {
  all_pages(client, box).flat_map(page => page.groups)
}

pub fn group_named(client: TestClient, box: Str, name: Str) -> ShownGroup {
  listed = groups_in(client, box)
  copy listed.first_where(it => it.summary.finds.description == name) else panic("no such group")
}

// Returns each half century that has any objects, with how many.
pub fn chart(client: TestClient) -> List<(Int, Int)> {
  bars = client.send(Server.timeline.show(Selection {}, none)).bars.filter(bar => bar.total > 0)
  bars.map(bar => (Int(bar.period), bar.total / one_object))
}

// ## Second datings

// Offers one for the group that's called `name`, and returns its id.
pub fn offer(
  author: TestClient,
  box: Str,
  name: Str,
  earliest: Int,
  latest: Int,
  reason: Str = "Rim forms",
) -> Text {
  seen = Seen.of(group_named(author, box, name).summary)
  author.send(Server.proposals.offer(seen, Dating { range: between(earliest, latest), reason }))
}

pub fn offered_in(client: TestClient, box: Str) -> List<ShownProposal> {
  all_pages(client, box).flat_map(page => page.offered)
}

// Returns every page of what's waiting.
pub fn all_waiting(client: TestClient) -> List<ShownProposal> {
  var found = List<ShownProposal>()
  for number in 1..=client.send(Server.waiting.page(none, 1)).page_count {
    found += client.send(Server.waiting.page(none, number)).datings
  }

  found
}

pub fn oldest_basis(client: TestClient) -> Seen<DecisionBasis> {
  Seen.of(all_waiting(client)[0].question)
}

pub fn decide_oldest(curator: TestClient, is_accepted: Bool, note: Str = "") {
  curator.send(Server.proposals.decide(oldest_basis(curator), is_accepted, note))
}

// Returns what a curator is asked on pressing "Accept all" or "Decline all".
pub fn ask_about(curator: TestClient, author_id: Str) -> Batch {
  curator.send(Server.batch.ask(author_id)) else panic("nothing is waiting")
}

pub fn confirm_batch(curator: TestClient, seen: Batch, is_accepted: Bool, note: Str = "") -> Int {
  curator.send(Server.batch.decide(seen.author_id, seen.fingerprint, is_accepted, note))
}

pub fn decide_all(curator: TestClient, author_id: Str, is_accepted: Bool, note: Str = "") -> Int {
  confirm_batch(curator, ask_about(curator, author_id), is_accepted, note)
}

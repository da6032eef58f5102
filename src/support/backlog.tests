// An archive that has datings waiting, and what may happen to them while a curator is being asked.
import calls { Edit, Seen }
import server/scenarios { TestClient }
import ../../share/finds { Finds }
import ../groups { GroupSummary }
import ../people
import ../proposals
import ./archives { Archive, mill_lane }
import ./records { all_waiting, group_named, groups_in, offer, report }
import ./users { invited }

// Ann has reported 400 Grey ware, 100 Samian and 50 Denarii. Bo has datings waiting for the first
// two, and Di for the first. The curator is Cy.
//
// Its `standings` are those of Bo's dating of the Grey ware, then Di's, and then Bo's of the
// Samian.
pub fn backlog() -> Archive {
  archive = mill_lane()
  Archive { ann, bo, di, box, .. } = archive
  for reported in [
    report("Grey ware", 400, 1, 200),
    report("Samian", 100, 1, 100),
    report("Denarii", 50, -25, 25, material: :coins),
  ] {
    _ = ann.send(Server.groups.add(box, reported))
  }

  _ = offer(bo, box, "Grey ware", 51, 100)
  _ = offer(bo, box, "Samian", 1, 50)
  _ = offer(di, box, "Grey ware", 101, 150)
  Archive { ..archive, curator: invited("cy", :curator).0 }
}

// Its chart as it starts, and once Bo's datings have been accepted.
pub const first_chart: List<(Int, Int)> = [(-1, 25), (0, 175), (1, 150), (2, 100), (3, 100)]
pub const bos_chart: List<(Int, Int)> = [(-1, 25), (0, 125), (1, 400)]

// What may happen while Cy is being asked about Bo's datings, and the fresh figures if that stops
// it.
pub table Meanwhile | datings: Int? | objects: Int {
  bo_withdraws      | 1             | 400
  bo_offers         | 3             | 550
  bo_swaps_an_offer | 2             | 500
  ed_recounts       | 2             | 490
  ed_renames        | 2             | 500
  ed_accepts_dis    | 2             | 500
  ed_declines_one   | 1             | 400
  ed_removes_group  | 1             | 400
  di_withdraws      | none          | 0
  di_offers         | none          | 0
  ed_declines_dis   | none          | 0
  ed_recounts_other | none          | 0
  ann_reports       | none          | 0
  bo_is_disabled    | none          | 0
}

pub fn make_happen(event: Meanwhile, world: Archive) {
  Archive { ann, bo, di, box, .. } = world
  (ed, listed) = (invited("ed", :curator).0, all_waiting(ann))
  (bos_samian, dis) = (listed[1].question, listed[2].question)
  match event {
    :bo_withdraws | :bo_swaps_an_offer => {
      bo.send(Server.proposals.withdraw(bos_samian.id))
      if event is :bo_swaps_an_offer { _ = offer(bo, box, "Samian", 51, 100) }
    }
    :bo_offers => _ = offer(bo, box, "Denarii", 1, 25)
    :ed_recounts => amend(ed, bos_samian.group, "Samian", 90)
    :ed_renames => amend(ed, bos_samian.group, "Arretine", 100)
    :ed_accepts_dis | :ed_declines_dis =>
      ed.send(Server.proposals.decide(Seen.of(dis), event is :ed_accepts_dis, ""))
    :ed_declines_one => ed.send(Server.proposals.decide(Seen.of(bos_samian), false, ""))
    :ed_removes_group => ed.send(Server.groups.remove(Seen.of(groups_in(ed, box)[1].record)))
    :di_withdraws => di.send(Server.proposals.withdraw(dis.id))
    :di_offers => _ = offer(di, box, "Samian", 51, 100)
    :ed_recounts_other => amend(ed, group_named(ed, box, "Denarii").summary, "Denarii", 49)
    :ann_reports => _ = ann.send(Server.groups.add(box, report("Lamps", 2, 1, 10)))
    :bo_is_disabled => ed.send(Server.people.set_disabled(world.bo_id, true))
  }
}

fn amend(curator: TestClient, group: GroupSummary, description: Str, count: Int) {
  change = Edit.of(group.finds, Finds { ..group.finds, description, count })
  _ = curator.send(Server.groups.amend(group.id, change))
}

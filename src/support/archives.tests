// The archives that scenes start from. Each builds on `mill_lane`, and backlog.tests has one more.
import server/scenarios { TestClient }
import ../../share/catalog { BoxDetails }
import ../boxes
import ../groups
import ../proposals { Standing }
import ./imports { import_finds, lots }
import ./records { add_box, add_excavation, jars, offered_in, report }
import ./users { accept, id_of, invite, signed_in }

// A curator, three specialists, and the ids of an excavation and of its box 1.
pub data Archive {
  curator: TestClient,
  ann: TestClient,
  bo: TestClient,
  di: TestClient,
  bo_id: Text,
  di_id: Text,
  dig: Text,
  box: Text,
}

// Returns what has become of each second dating in box 1, group by group.
pub fn standings(archive: Archive) -> List<Standing> {
  offered_in(archive.ann, archive.box).map(it => it.standing)
}

// Mill Lane (ML98, East Kent) has one box, "1", of "Pottery" in "Bay 4". It has no finds.
pub fn mill_lane() -> Archive {
  curator = signed_in("curator")
  dig = add_excavation(curator, "Mill Lane", "ML98", "East Kent")
  details = BoxDetails { label: "1", contents: "Pottery", shelf: "Bay 4" }
  box = curator.send(Server.boxes.add(dig, details))
  for name in ["ann", "bo", "di"] { accept(invite(curator, name, :specialist)) }
  Archive {
    curator,
    ann: signed_in("ann"),
    bo: signed_in("bo"),
    di: signed_in("di"),
    bo_id: id_of(curator, "bo"),
    di_id: id_of(curator, "di"),
    dig,
    box,
  }
}

// Ann has reported 60 jars of AD 1–300.
pub fn archive_with_jars() -> Archive {
  archive = mill_lane()
  _ = archive.ann.send(Server.groups.add(archive.box, jars))
  archive
}

// Ann has reported the lots below `count`, and Bo has redated them all, from the highest down.
pub fn archive_with_lots(count: Size) -> Archive {
  (archive, numbers) = (mill_lane(), List.filled_by(count, n => Int(n)))
  import_finds(archive.ann, lots(numbers, "1,200"))
  import_finds(archive.bo, lots(numbers.reversed(), "51,100"))
  archive
}

// These were spread by hand. The figures in brackets are vague.
//
//                                50–1 BC   1–50   51–100   101–150   151–200   201–250   251–300
//   Mill Lane 1, 60 jars                   (10)     (10)      (10)      (10)      (10)      (10)
//   Mill Lane 1, 15 nails                   (5)      (5)       (5)
//   Mill Lane 2, 50 coins             20     30
//   Old Quay 7, 120 tiles                           (40)      (40)      (40)
//   Old Quay 7, 9 bowls                                          9
//   Old Quay 7, 2 beads                                                                       2
pub fn worked_archive() -> Archive {
  archive = archive_with_jars()
  Archive { curator, ann, dig, box, .. } = archive
  quay_box = add_box(curator, add_excavation(curator, "Old Quay", "OQ91", "Essex"), "7")
  for (box_id, group) in [
    (copy box, report("Nails", 15, 1, 150, :metal)),
    (add_box(curator, dig, "2"), report("Denarii", 50, -20, 30, :coins)),
    (copy quay_box, report("Tiles", 120, 51, 200, :building)),
    (copy quay_box, report("Bowls", 9, 120, 140)),
    (quay_box, report("Beads", 2, 300, 300, :glass)),
  ] {
    _ = ann.send(Server.groups.add(box_id, group))
  }

  _ = add_box(curator, dig, "3")
  archive
}

import calls { Edit, Seen }
import server/access_test { Customer }
import server/request_search
import server/scenarios { TestClient, anonymous }
import server/two_worlds
import ../share/catalog { BoxDetails }
import ./boxes
import ./excavations
import ./groups
import ./main { play }
import ./people
import ./proposals
import ./support/imports { import_boxes, import_finds, sheet_of }
import ./support/records {
  add_box, add_excavation, decide_all, decide_oldest, group_named, offer, report,
}
import ./support/users { invited, signed_in }

// Everyone works on the same archive, so this only keeps the roles apart. It finds each export by
// itself, and fails if a visitor can see the archive, or if a role can use what isn't meant for it.
test "each route refuses the roles that may not use it" with scenarios {
  set_time_limit(5m)
  access_test.run(play, set_up_users, [:shared("/*")])
}

// A search takes about a minute, so this has two seeds, and not the usual 128.
test "no request breaks a rule or gets a 500" with scenarios {
  set_time_limit(10m)
  never_save: [Str] = ["POST /_calls/box_import/preview", "POST /_calls/find_import/preview"]
  request_search.run(play, each(1, 2), set_up_users, except: never_save)
}

// The first test lets a `:shared` route send anything. This one plays a scene twice, changing only
// a secret, and fails if any route then sends an outsider something different.
test "only a curator can tell what a member's email address is" with scenarios {
  set_time_limit(5m)
  two_worlds.run(play, worlds => {
    (curator, (bo, _)) = (signed_in("curator"), invited("bo"))
    _ = worlds.secretly_either(
      owner: curator,
      outsiders: [bo, anonymous()],
      () => curator.post_call(Server.people.invite("Ann", "ann@example.com", :reader)),
      () => curator.post_call(Server.people.invite("Ann", "amy@example.com", :reader)),
    )
  })
}

test "a reader can't tell which shelf a box is on" with scenarios {
  set_time_limit(5m)
  two_worlds.run(play, worlds => {
    (curator, (reader, _)) = (signed_in("curator"), invited("rae", :reader))
    dig = add_excavation(curator, "Mill Lane", "ML84")
    _ = worlds.secretly_either(
      owner: curator,
      outsiders: [reader, anonymous()],
      () => curator.post_call(Server.boxes.add(dig, BoxDetails { label: "1", shelf: "Safe" })),
      () => curator.post_call(Server.boxes.add(dig, BoxDetails { label: "1", shelf: "Loft" })),
    )
    expect remove_excavation(reader, dig) fails e and e.kind is :forbidden

    // A preview of this would show the box's shelf beside the new one.
    expect import_boxes(reader, "Site code,Box,Shelf\nML84,1,Safe") fails e and e.kind is :forbidden
  })
}

test "a reader can't tell where a box has moved to, from its finds or datings either"
    with scenarios {
  set_time_limit(5m)
  two_worlds.run(play, worlds => {
    (curator, (reader, _)) = (signed_in("curator"), invited("rae", :reader))
    details = BoxDetails { label: "1" }
    box = curator.send(Server.boxes.add(add_excavation(curator, "Mill Lane", "ML84"), details))
    _ = invited("ann", :specialist).0.send(Server.groups.add(box, report("Jars", 60, 1, 300)))
    _ = offer(invited("bo", :specialist).0, box, "Jars", 1, 50)
    to_safe = Server.boxes.update(box, Edit.of(details, BoxDetails { ..details, shelf: "Safe" }))
    to_loft = Server.boxes.update(box, Edit.of(details, BoxDetails { ..details, shelf: "Loft" }))
    _ = worlds.secretly_either(
      owner: curator,
      outsiders: [reader, anonymous()],
      () => curator.post_call(to_safe),
      () => curator.post_call(to_loft),
    )
  })
}

// What a role may use is listed after `except`, so that a route that's added later is refused too.
const not_for_readers = """
  /_calls/* except /_calls/account/* /_calls/reset/* /_calls/session /_calls/sign_out
  /_calls/excavations/list /_calls/excavations/one /_calls/excavations/regions
  /_calls/boxes/list /_calls/boxes/one /_calls/box_page/show /_calls/timeline/show
  /_calls/proposals/decided /_calls/proposals/waiting_count
  /_calls/waiting/page /_calls/waiting/authors
  """

const not_for_specialists = """
  {not_for_readers}
  /_calls/groups/add /_calls/groups/correct /_calls/groups/remove
  /_calls/proposals/offer /_calls/proposals/withdraw /_calls/find_import/*
  """

// This is called for each of two users, on one server. If the test can't make an export work, it
// prints a line to add here, and a release waits for that.
fn set_up_users(name: Str) -> Customer {
  ((specialist, _), curator) = (invited(name, :specialist), signed_in("curator"))
  (reader, signed_out) = (invited("reader-{name}").0, invited("old-{name}").0)
  expect signed_out.post("/_calls/sign_out", "").status() == 204
  (leaver, leaver_id) = invited("left-{name}", :curator)
  curator.send(Server.people.set_disabled(leaver_id, true))
  add_records(name, curator, specialist)
  Customer {
    people: [copy specialist, copy reader],
    staff: [curator],
    staff_only: ["/_calls/people/*"],
    refused: [
      (signed_out, "/_calls/account/me"),
      (leaver, "/_calls/boxes/*"),
      (reader, not_for_readers),
      (specialist, not_for_specialists),
    ],
  }
}

// Leaves something for each export to work on.
fn add_records(name: Str, curator: TestClient, specialist: TestClient) {
  dig = add_excavation(curator, "Dig of {name}", name)
  box = add_box(curator, dig, name)
  described: Text = "Jars of {name}"
  (reported, recounted) = (report(described, 60, 1, 300), report(described, 61, 1, 300))
  group = specialist.send(Server.groups.add(box, reported))
  _ = specialist.send(Server.groups.correct(group, Edit.of(reported, recounted)))
  _ = curator.send(Server.groups.amend(group, Edit.of(recounted.finds, reported.finds)))
  (second, second_id) = invited("second-{name}", :specialist)
  _ = offer(second, box, described, 1, 60)
  _ = decide_all(curator, second_id, true)
  _ = offer(second, box, described, 1, 50)
  decide_oldest(curator, true)
  specialist.send(Server.proposals.withdraw(offer(specialist, box, described, 1, 90)))
  _ = offer(specialist, box, described, 1, 100)

  spare_box = add_box(curator, dig, "spare-{name}")
  _ = specialist.send(Server.groups.add(spare_box, reported))
  specialist.send(
    Server.groups.remove(Seen.of(group_named(specialist, spare_box, described).record))
  )
  remove_excavation(curator, add_excavation(curator, "Empty dig of {name}", "empty-{name}"))
  import_boxes(curator, "Site code,Box\n{name},imported-{name}")
  import_finds(specialist, sheet_of(["{name},imported-{name},Lamps of {name},Pottery,2,1,50"]))
}

fn remove_excavation(client: TestClient, id: Str) {
  client.send(Server.excavations.remove(Seen.of(client.send(Server.excavations.one(id)))))
}

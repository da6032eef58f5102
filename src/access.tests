import server/access_test { Customer }
import server/scenarios { anonymous }
import server/two_worlds
import ./account { joined, signed_in }
import ../share/catalog { BoxDetails }
import ./excavations { add_excavation }
import ./main { play }
import ./people { invited }
import ./boxes

// This fails if a user can see or change what's another's, or use what's only for staff. It finds
// each export by itself, so keep it when you replace the example. If the app is meant to share
// something, list that here.
test "each route keeps users apart" with scenarios {
  set_time_limit(5m)
  access_test.run(play, set_up_users, [
    :shared("/_calls/account/join"),
    :shared("/_calls/reset/*"),
    :shared("/_calls/excavations/*"),
    :shared("/_calls/boxes/*"),
  ])
}

// The test above lets a `:shared` route send anything. This one plays a scene twice, changing only
// a secret, and fails if any route then sends an outsider something different.
test "only a curator can tell what a member's email address is" with scenarios {
  set_time_limit(5m)
  two_worlds.run(play, worlds => {
    (curator, (bo, _)) = (signed_in("curator"), invited("bo"))
    _ = worlds.secretly_either(
      owner: curator,
      outsiders: [bo, anonymous()],
      () => curator.post_call(Server.people.invite("Ann", "ann@example.com", :reader)),
      () => curator.post_call(Server.people.invite("Ann", "amy@example.com", :reader)),
    )
  })
}

test "a reader can't tell which shelf a box is on" with scenarios {
  set_time_limit(5m)
  two_worlds.run(play, worlds => {
    (curator, (reader, _)) = (signed_in("curator"), invited("rae", :reader))
    dig = add_excavation(curator, "Mill Lane", "ML84")
    _ = worlds.secretly_either(
      owner: curator,
      outsiders: [reader, anonymous()],
      () => curator.post_call(Server.boxes.add(dig, BoxDetails { label: "1", shelf: "Safe" })),
      () => curator.post_call(Server.boxes.add(dig, BoxDetails { label: "1", shelf: "Loft" })),
    )
  })
}

// What a role may use is listed after `except`, so that a route that's added later is refused too.
const only_for_curators = """
  /_calls/excavations/* /_calls/boxes/*
  except /_calls/excavations/list /_calls/excavations/one /_calls/excavations/regions
  /_calls/boxes/list /_calls/boxes/one
  """

// This is called for each of two users, on one server. If the test can't make an export work, it
// prints a line to add here, and a release waits for that.
fn set_up_users(name: Str) -> Customer {
  ((specialist, _), curator) = (invited(name, :specialist), signed_in("curator"))
  signed_out = joined("old-{name}")
  expect signed_out.post("/_calls/sign_out", "").status() == 204
  (leaver, leaver_id) = invited("left-{name}", :curator)
  Customer {
    people: [copy specialist],
    staff: [copy curator],
    staff_only: ["/_calls/people/*"],
    refused: [(signed_out, "/_calls/account/me"), (specialist, only_for_curators)],
    leavers: [(leaver, curator.new_call(Server.people.set_disabled(leaver_id, true)))],
  }
}

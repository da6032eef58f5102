import calls { Edit }
import tasks
import server/scenarios { TestClient, kill, start, stored_rows }
import ../share/finds { Finds }
import ../share/years { between }
import ./groups { GroupSummary }
import ./main { play }
import ./people
import ./preview { NewFinds }
import ./selection { Selection }
import ./timeline
import ./support/archives { Archive, mill_lane }
import ./support/backlog { backlog }
import ./support/imports {
  anns_cells, anns_chart, anns_file, confirm_finds, file_of, import_finds, preview_finds,
  seven_slips, sheet_of, verdicts,
}
import ./support/records {
  all_waiting, chart, decide_oldest, group_named, groups_in, jars, offer, report,
}
import ./support/users { id_of, invited }

with scenarios

fn verdict_on(client: TestClient, row: Str) -> Text {
  verdicts(preview_finds(client, sheet_of([row]))).join("")
}

test "a preview shows each row as it was read, with the new objects and years, and saves nothing" {
  play(() => {
    (ann, before) = (mill_lane().ann, stored_rows())
    shown = preview_finds(ann, each(anns_file, anns_cells))
    expect verdicts(shown) == ["2 New", "3 New"]
    expect shown.preview.rows.map(it => it.cells.join("|"))
      == ["ML98|1|Grey ware|Pottery|1,200|AD 1|AD 200", "ML98|1|Denarii; worn|Coins|50|25 BC|AD 25"]
    expect shown.preview.new_finds == NewFinds { objects: 1_250, span: between(-25, 200) }
    expect stored_rows() == before
  })
}

test "each slip is listed with its row and its column" {
  play(() => {
    expect verdicts(preview_finds(mill_lane().ann, seven_slips)) == [
      "2 New",
      "3 Problem, Box: That excavation has no such box. A curator has to list it first.",
      "4 Problem, Material: Enter one of these: Pottery, Coins, Metalwork, Glass, Worked bone, Flint and stone, Brick and tile, Other.",
      "5 Problem, Count: Enter a count from 1 to 100,000.",
      "6 Problem, Earliest: Enter a year such as 50 BC or AD 120, from 10000 BC on. There is no year 0.",
      "7 Problem, Latest: The latest date can't be before the earliest.",
      "8 Problem, Latest: That year hasn't come yet. Did you mean BC?",
      "9 Problem, Description: Describe the objects in up to 100 characters.",
    ]
  })
}

test "values may reach their forms' limits, and a row that passes them all has every problem" {
  play(() => {
    (description, reason) = ("é".repeat(100), "é".repeat(1_000))
    text = sheet_of([
      "ML98,1,{description},worked  BONE,\"100,000\",\"10,000 BC\",2027,{reason}",
      "ZZ9,1,{description}s,bone,100001,10001 BC,2028,{reason}s,x",
      "ML98,1,Jars,Pottery,\"1,20\",1.5,,",
    ])
    rows = preview_finds(mill_lane().ann, text).preview.rows
    expect rows.map(row => row.problems.map(it => it.column?.name else "row").join(" ")) == [
      "",
      "row site_code description material count earliest latest reason",
      "count earliest latest",
    ]
  })
}

test "a count is read as its form reads it" {
  play(() => {
    (cell, verdict) = each(("+5", "New"), ("007", "New"), ("5.0", "Problem"), ("-5", "Problem"))
    expect verdict_on(mill_lane().ann, "ML98,1,Jars,Pottery,{cell},1,50").starts_with("2 {verdict}")
  })
}

test "a count whose comma isn't quoted doesn't pass for a year" {
  play(() => {
    text =
      "Site code,Box,Description,Material,Count,Earliest,Latest\nML98,1,Jars,Pottery,1,200,300,400"
    expect verdicts(preview_finds(mill_lane().ann, text))[0].contains("more cells than")
  })
}

test "a group is named once, even if its first row has a problem" {
  play(() => {
    text = sheet_of([
      "ML98,1,Grey ware,Pottery,,1,50",
      "ML98,1,Grey ware,Glass,5,1,50",
      "ml98,1,GREY  wa\u{ad}re,pottery,5,1,50",
    ])
    expect verdicts(preview_finds(mill_lane().ann, text))[1..]
      == ["3 New", "4 Problem, row: Row 2 names the same group."]
  })
}

test "any dating on a group's record is already here, whatever the reason, but not one withdrawn" {
  play(() => {
    Archive { curator, ann, bo, box, .. } = mill_lane()
    _ = ann.send(Server.groups.add(box, jars))
    bo.send(Server.proposals.withdraw(offer(bo, box, "Jars", 1, 5)))
    for (latest, is_accepted) in [(10, true), (20, true), (30, false)] {
      _ = offer(bo, box, "Jars", 1, latest)
      decide_oldest(curator, is_accepted)
    }

    _ = offer(bo, box, "Jars", 1, 40)
    for latest in [300, 10, 20, 30, 40] {
      for reason in ["", "x".repeat(1_001)] {
        expect verdict_on(bo, "ML98,1,JARS,Pottery,60,1,{latest},{reason}") == "2 Already here"
      }
    }

    withdrawn = "ML98,1,Jars,Pottery,60,1,5,Rims"
    expect verdict_on(ann, withdrawn) == "2 Second dating, Dates: AD 1–20 > AD 1–5"
    expect verdict_on(bo, withdrawn).contains("You already have a dating waiting")
    expect preview_finds(ann, sheet_of([withdrawn])).preview.new_finds is none
  })
}

// ## Confirming

test "confirming reports each group in the importer's name" {
  play(() => {
    Archive { ann, box, .. } = mill_lane()
    import_finds(ann, each(anns_file, anns_cells))
    expect groups_in(ann, box)
        .map(it => (it.summary.finds.description, it.first.author, it.may_correct))
      == [("Grey ware", "ann", true), ("Denarii; worn", "ann", true)]
    expect chart(ann) == anns_chart
  })
}

test "nothing is saved while a row has a problem" {
  play(() => {
    ann = mill_lane().ann
    expect import_finds(ann, seven_slips) fails e and e.message.contains("has problems")
    expect chart(ann).is_empty()
  })
}

const bos_file = sheet_of(["ML98,1,grey ware,pottery,1200,51,100,Rim forms"])

fn expect_both_are_here(ann: TestClient, bo: TestClient) {
  before = (stored_rows("groups"), stored_rows("proposals"))
  expect verdicts(preview_finds(ann, anns_file)) == ["2 Already here", "3 Already here"]
  expect verdicts(preview_finds(bo, bos_file)) == ["2 Already here"]
  import_finds(ann, anns_file)
  import_finds(bo, bos_file)
  expect (stored_rows("groups"), stored_rows("proposals")) == before
}

test "other dates for a saved group wait for a curator, and are then already here" {
  play(() => {
    Archive { curator, ann, bo, .. } = mill_lane()
    import_finds(ann, anns_file)
    expect verdicts(preview_finds(bo, bos_file)) == ["2 Second dating, Dates: AD 1–200 > AD 51–100"]
    import_finds(bo, bos_file)
    expect chart(ann) == anns_chart
    expect all_waiting(curator).map(it => (it.offered.author, it.offered.dating.reason))
      == [("bo", "Rim forms")]
    expect_both_are_here(ann, bo)

    is_accepted = each(true, false)
    decide_oldest(curator, is_accepted)
    expect chart(ann) == if is_accepted { [(-1, 25), (0, 25), (1, 1_200)] } else { anns_chart }
    expect_both_are_here(ann, bo)
  })
}

// README.md gives this as a limit.
test "once a group's description has been corrected, its old row is New" {
  play(() => {
    Archive { curator, ann, box, .. } = backlog()
    GroupSummary { id, finds, .. } = group_named(curator, box, "Denarii").summary
    renaming = Edit.of(finds, Finds { ..finds, description: "Silver denarii" })
    _ = curator.send(Server.groups.amend(id, renaming))

    row = "ML98,1,Denarii,Coins,50,25 BC,AD 25"
    expect verdict_on(ann, row) == "2 New"
    import_finds(ann, sheet_of([row]))
    totals = ann.send(Server.timeline.show(Selection {}, none)).totals
    expect (totals.objects, totals.groups) == (600, 4)
  })
}

test "a second dating needs a reason, the same count, and a group that its author can't correct" {
  play(() => {
    Archive { ann, bo, .. } = mill_lane()
    import_finds(ann, anns_file)
    expect verdict_on(bo, "ML98,1,grey ware,pottery,1200,51,100,")
      == "2 Problem, Reason: The box already has this group, dated AD 1–200. Give your reasons, so that the curator can decide."
    for dates in ["51,100", "1,200"] {
      expect verdict_on(bo, "ML98,1,grey ware,pottery,1100,{dates},Rim forms")
        == "2 Problem, Count: The box already has this group, with a count of 1,200."
    }

    expect verdict_on(ann, "ML98,1,Denarii; worn,Coins,50,1,25,Mint marks")
      == "2 Problem, row: The box already has this group, dated 25 BC–AD 25. You can still correct it yourself."
  })
}

test "a second dating is stopped if the dates that it showed beside its own have been replaced" {
  play(() => {
    Archive { curator, ann, bo, di, box, .. } = mill_lane()
    import_finds(ann, anns_file)
    shown = preview_finds(bo, bos_file)
    _ = offer(di, box, "Grey ware", 1, 50)
    is_accepted = each(true, false)
    decide_oldest(curator, is_accepted)
    expect (confirm_finds(bo, bos_file, shown) fails e and e.code == "preview_changed")
      == is_accepted
    expect bo.send(Server.proposals.waiting_count()) == if is_accepted { 0 } else { 1 }
  })
}

test "an import is saved once, even if it's sent again after the server is killed" {
  play(() => {
    ann = mill_lane().ann
    (shown, same_call) = (preview_finds(ann, anns_file), ann.with_header("idempotency-key", "k1"))
    confirm_finds(same_call, anns_file, shown)
    kill()
    start([])
    confirm_finds(same_call, anns_file, shown)
    expect chart(ann) == anns_chart
  })
}

test "an import is saved whole or not at all, even if the server crashes" {
  play(() => {
    ann = mill_lane().ann
    call = Server.find_import.confirm(file_of(anns_file), preview_finds(ann, anns_file).fingerprint)
    has_failed = simulate(() => ann.send(call) fails _)
    expect chart(ann) == anns_chart or (chart(ann).is_empty() and has_failed)
  })
}

test "an import races a report of one of its groups, and just one of them is saved" {
  play(() => {
    Archive { ann, bo, box, .. } = mill_lane()
    shown = preview_finds(ann, anns_file)
    simulate(only: [], () => {
      replies = tasks.map_index(2, i => match i {
        0 => ann.post_call(Server.find_import.confirm(file_of(anns_file), shown.fingerprint))
        else => bo.post_call(Server.groups.add(box, report("Grey ware", 10, 1, 50)))
      })

      expect replies.count(it => it.status() < 300) == 1 and replies.all(it => it.status() < 500)
      expect chart(ann) == if replies[0].status() < 300 { anns_chart } else { [(0, 10)] }
    })
  })
}

test "only someone who is a specialist at the time previews or imports finds" {
  play(() => {
    Archive { curator, ann, .. } = mill_lane()
    (shown, text) = (preview_finds(ann, anns_file), each(anns_file, ""))
    curator.send(Server.people.set_role(id_of(curator, "ann"), :reader))
    for other in [copy curator, copy ann, invited("rae", :reader).0] {
      expect preview_finds(other, text) fails e and e.kind is :forbidden
      expect confirm_finds(other, text, shown) fails e and e.kind is :forbidden
    }

    expect chart(ann).is_empty()
  })
}

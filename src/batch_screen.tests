// Scenes in which a curator presses "Accept all" or "Decline all".
import random
import test_tabs { BrowserTab, css }
import server/scenarios { TestClient, becomes_true, wait }
import ./main { play }
import ./people
import ./proposals { Standing }
import ./support/archives { archive_with_lots, standings }
import ./support/backlog { Meanwhile, backlog, bos_chart, first_chart, make_happen }
import ./support/imports { import_finds, lots }
import ./support/records { chart, decide_all, offer }
import ./support/screens { author_choices, titles }
import ./support/users { invited }

with scenarios, test_tabs

const note_field = "Note on each (optional)"

fn narrowed_to(client: TestClient, choice: Str) -> BrowserTab {
  tab = client.open_tab("/datings")
  tab.type("Author", choice)
  wait(1s)
  tab
}

fn figures(tab: BrowserTab) -> List<Text> { tab.texts(css("dialog strong")) }

fn confirm(tab: BrowserTab) { tab.click(css("dialog .primary")) }

test "a curator accepts all of Bo's, whatever has become of him, and then all of Di's" {
  set_time_limit(2m)
  play(() => {
    world = backlog()
    match each("specialist", "disabled", "reader") {
      "disabled" => world.curator.send(Server.people.set_disabled(world.bo_id, true))
      "reader" => world.curator.send(Server.people.set_role(world.bo_id, :reader))
      else => {}
    }

    tab = narrowed_to(world.curator, "bo (2)")
    tab.click("Accept all")
    expect tab.texts(css("dialog h2")) == ["Accept all of bo's waiting datings?"]
    expect figures(tab) == ["2 datings", "500 objects"]
    tab.click("Cancel")
    expect tab.count(css("dialog")) == 0 and standings(world) == [:waiting, :waiting, :waiting]

    tab.click("Accept all")
    tab.type(note_field, "Rim forms agree")
    tab.click("Accept 2 datings")
    expect tab.is_visible("Accepted 2 datings by bo.") and chart(world.ann) == bos_chart
    expect author_choices(tab) == ["Everyone (1)", "di (1)"] and titles(tab) == ["Grey ware"]
    bench = world.ann.open_tab("/boxes/{world.box}")
    expect bench.texts(css(".decision"))
      == ["Accepted by cy: Rim forms agree", "Accepted by cy: Rim forms agree"]

    tab.type("Author", "di (1)")
    wait(1s)
    tab.click("Accept all")
    tab.click("Accept 1 dating")
    expect chart(world.ann) == [(-1, 25), (0, 125), (2, 400)]
    expect tab.is_visible("Nothing is waiting for a decision.")
    bench.reload()
    expect bench.texts(css(".dating .badge"))[..3] == ["Replaced", "Replaced", "In the chart"]
    expect bench.texts(css(".decision"))[1] == "Accepted by cy"
  })
}

test "a curator declines all of Bo's, once the note is short enough" {
  set_time_limit(2m)
  play(() => {
    world = backlog()
    tab = narrowed_to(world.curator, "bo (2)")
    tab.click("Decline all")
    tab.type(note_field, "x".repeat(1_001))
    tab.click("Decline 2 datings")
    expect tab.has_text(css("dialog"), "Keep this to 1,000 characters.")
    expect standings(world) == [:waiting, :waiting, :waiting]

    tab.type(note_field, "x".repeat(1_000))
    tab.click("Decline 2 datings")
    expect tab.is_visible("Declined 2 datings by bo.")
    expect chart(world.ann) == first_chart and standings(world) == [:declined, :waiting, :declined]
  })
}

test "Escape closes the question, and the next has none of its choice or its note" {
  play(() => {
    world = backlog()
    tab = narrowed_to(world.curator, "bo (2)")
    tab.click("Accept all")
    tab.type(note_field, "Rim forms agree")
    tab.press("escape")
    expect tab.count(css("dialog")) == 0 and standings(world) == [:waiting, :waiting, :waiting]

    tab.click("Decline all")
    expect tab.texts(css("dialog h2")) == ["Decline all of bo's waiting datings?"]
    expect tab.value(note_field) == ""
  })
}

test "the buttons cover every page, from any page" {
  set_time_limit(2m)
  play(() => {
    curator = archive_with_lots(60).curator
    tab = narrowed_to(curator, "bo (60)")
    tab.click("Next page")
    wait(1s)
    tab.click("Accept all")
    expect figures(tab) == ["60 datings", "180 objects"]
    confirm(tab)
    expect chart(curator) == [(1, 180)]
  })
}

test "a change under the question stops it, keeps the note and asks again" {
  set_time_limit(5m)
  play(() => {
    (world, event) = (backlog(), each(Meanwhile.all))
    tab = narrowed_to(world.curator, "bo (2)")
    tab.click("Accept all")
    tab.type(note_field, "Rim forms agree")
    make_happen(event, world)
    before = standings(world)

    // The screen behind the question may or may not have caught up.
    wait(each(0s, 15s))
    confirm(tab)
    if event.datings is some(datings) {
      expect tab.has_text(css("dialog .alert"), "Nothing was decided")
        and standings(world) == before
      expect figures(tab) == [datings.with_noun("dating", "datings"), "{event.objects} objects"]
      expect tab.value(note_field) == "Rim forms agree"
      wait(1s)
      confirm(tab)
    }

    decided = world.ann.send(Server.proposals.decided()).filter(it => it.decision?.curator == "cy")
    expect decided.size == (event.datings else 2) and tab.count(css("dialog")) == 0
    expect decided.all(it => it.standing is :accepted and it.decision?.note == "Rim forms agree")
  })
}

test "a second click or key press doesn't confirm fresh figures unread" {
  play(() => {
    world = backlog()
    tab = narrowed_to(world.curator, "bo (2)")
    tab.click("Accept all")
    make_happen(:ed_recounts, world)
    if each(true, false) {
      tab.double_click("Accept 2 datings")
    } else {
      tab.press_in("Accept 2 datings", "enter")
      tab.press("enter")
    }

    wait(5s)
    expect figures(tab) == ["2 datings", "490 objects"]
    expect standings(world) == [:waiting, :waiting, :waiting]
  })
}

// Presses a button, whose question takes `delay` to come.
fn press_slowly(tab: BrowserTab, verb: Str, delay: Duration) {
  tab.set_network(:late_reply(delay), only: "batch/ask")
  tab.click("{verb} all")
}

test "on a slow connection, accepting Bo's doesn't turn into declining them" {
  set_time_limit(2m)
  play(() => {
    (world, (first, second)) = (backlog(), each((3s, 4s), (4s, 1s)))
    tab = narrowed_to(world.curator, "bo (2)")
    press_slowly(tab, "Accept", first)
    tab.type("Author", "di (1)")
    press_slowly(tab, "Decline", second)
    expect becomes_true(5s, () => tab.count(css("dialog")) == 1)
    expect tab.texts(css("dialog h2")) == ["Decline all of di's waiting datings?"]
    wait(10s)
    expect tab.texts(css("dialog h2")) == ["Decline all of di's waiting datings?"]
    tab.click("Decline 1 dating")
    expect standings(world) == [:waiting, :declined, :waiting]
  })
}

test "a slow question opens even if the curator has turned to Decided" {
  play(() => {
    world = backlog()
    tab = narrowed_to(world.curator, "bo (2)")
    press_slowly(tab, "Accept", 3s)
    tab.click("Decided")
    expect becomes_true(5s, () => tab.is_visible("Accept 2 datings"))
    confirm(tab)
    expect standings(world) == [:accepted, :waiting, :accepted]
    expect tab.address() == "/datings?show=decided"
  })
}

data Press { choice: Text, verb: Text, question: Text, outcome: List<Standing> }

// Every press that Cy can make, with its question, and the backlog's standings once it's confirmed.
fn possible_presses() -> List<Press> {
  [("Accept", Standing.accepted), ("Decline", :declined)].flat_map(((verb, decided)) => [
    Press {
      choice: "bo (2)",
      verb,
      question: "{verb} all of bo's waiting datings?",
      outcome: [decided, :waiting, decided],
    },
    Press {
      choice: "di (1)",
      verb,
      question: "{verb} all of di's waiting datings?",
      outcome: [:waiting, decided, :waiting],
    },
  ])
}

test "however presses and replies overlap, one press is asked about and carried out" (seed: u32) {
  set_time_limit(5m)
  play(() => {
    (world, possible) = (backlog(), possible_presses())
    tab = world.curator.open_tab("/datings")
    var dice = random.new(seed), made = List<Press>()
    while made.size < 4 and tab.count(css("dialog")) == 0 {
      press = possible[dice.below(possible.size)]
      tab.type("Author", press.choice)
      tab.set_network(:late_reply(300ms * (1 + dice.below(8))), only: "batch/ask")

      // Both of those steps take time, in which an earlier press's question may cover the buttons.
      if tab.count(css("dialog")) > 0 { break }
      tab.click("{press.verb} all")
      made.push(press)
      wait(100ms * dice.below(8))
    }

    expect becomes_true(5s, () => tab.count(css("dialog")) == 1)
    (shown, title) = (tab.texts(css("dialog")), tab.texts(css("dialog h2")))
    asked = made.first_where(it => [it.question] == title) else panic("nobody chose {title[0]}")
    expect not becomes_true(200ms * dice.below(15), () => tab.texts(css("dialog")) != shown)
    confirm(tab)
    expect not becomes_true(5s, () => tab.count(css("dialog")) > 0)
    expect standings(world) == asked.outcome
  })
}

test "if none is left, the curator is told, and isn't asked again" {
  play(() => {
    (world, ed) = (backlog(), invited("ed", :curator).0)
    tab = narrowed_to(world.curator, "bo (2)")
    tab.click("Accept all")
    tab.type(note_field, "Rim forms agree")
    _ = (decide_all(ed, world.bo_id, false), decide_all(ed, world.di_id, false))
    wait(each(0s, 15s))
    confirm(tab)
    expect tab.has_text(css("dialog .alert"), "bo has none waiting now.")
    expect tab.texts(css("dialog button")) == ["Close"]
      and tab.value(note_field) == "Rim forms agree"
    expect chart(ed) == first_chart
  })
}

test "only a curator has the buttons, once someone else is chosen" {
  play(() => {
    world = backlog()
    world.curator.send(Server.people.set_role(world.bo_id, :curator))
    (viewer, choice, has_buttons) = each(
      (copy world.ann, "bo (2)", false),
      (invited("rae", :reader).0, "bo (2)", false),
      (copy world.curator, "Everyone (3)", false),
      (copy world.bo, "bo (2)", false),
      (copy world.bo, "di (1)", true),
    )
    tab = narrowed_to(viewer, choice)
    for label in ["Accept all", "Decline all"] { expect tab.is_visible(label) == has_buttons }
  })
}

test "the curator is told how many were accepted, though the reply is lost" {
  play(() => {
    world = backlog()
    if each(true, false) { _ = decide_all(world.curator, world.di_id, false) }
    tab = narrowed_to(world.curator, "bo (2)")
    tab.click("Accept all")
    tab.set_network(:lost_reply(1))
    confirm(tab)
    expect becomes_true(2m, () => tab.is_visible("Accepted 2 datings by bo."))
    expect chart(world.ann) == bos_chart and tab.count(css("dialog")) == 0
  })
}

test "the choice and the question fit a phone, however long the author's name is" {
  set_time_limit(2m)
  play(() => {
    (world, name) = (backlog(), "W".repeat(100))
    _ = offer(invited("w", :specialist, shown_as: name).0, world.box, "Denarii", 1, 25)
    tab = narrowed_to(world.curator, "{name} (1)")
    tab.resize(320, 700)
    expect not tab.overflows_horizontally(css(".queue-tools"))
    tab.click("Accept all")
    expect not tab.overflows_horizontally(css("dialog"))
  })
}

// test/large_batch.py times these calls on the built server.
test "with 10,000 more waiting, the screen shows 50, and they're accepted together" {
  set_time_limit(5m)
  play(() => {
    (world, numbers) = (backlog(), List.filled_by(10_000, n => Int(n)))
    import_finds(world.ann, lots(numbers, "1,200"))
    import_finds(world.bo, lots(numbers, "51,100"))
    tab = narrowed_to(world.curator, "bo (10,002)")
    expect titles(tab).size == 50
    tab.click("Accept all")
    expect figures(tab) == ["10,002 datings", "30,500 objects"]
    confirm(tab)
    expect tab.is_visible("Accepted 10,002 datings by bo.")
    expect chart(world.ann) == [(-1, 25), (0, 125), (1, 30_400)]
    tab.click("Decided")
    expect becomes_true(10s, () => tab.screen().contains("of 10,002"))
  })
}

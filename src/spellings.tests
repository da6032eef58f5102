// Scenes in which the same words are typed with other spaces, or with characters that don't show.
import calls { Edit }
import random
import test_tabs { css }
import server/scenarios { wait }
import ../share/catalog { BoxDetails, ExcavationDetails }
import ./boxes
import ./excavations
import ./groups
import ./main { play }
import ./selection { Selection }
import ./timeline
import ./support/archives { Archive, mill_lane }
import ./support/records { add_box, add_excavation, decide_oldest, jars, offer, report }

with scenarios, test_tabs

test "a stray space doesn't split a region" {
  play(() => {
    Archive { curator, ann, .. } = mill_lane()
    for i, (space, count) in [(" ", 100), ("  ", 300), ("\u{a0}", 50)] {
      box = add_box(
        curator,
        add_excavation(curator, "Dig {i}", "D{i}", "North{space}East Kent"),
        "1",
      )
      _ = ann.send(Server.groups.add(box, report("Jars", count, 1, 50)))
    }

    tab = ann.open_tab("/")
    expect ann.send(Server.excavations.regions()) == ["East Kent", "North East Kent"]
    expect tab.texts(css(".filters label:first-child option"))
      == ["All regions", "East Kent", "North East Kent"]
    tab.type("Region", "North East Kent")
    wait(1s)
    expect tab.is_visible("AD 1–50: 450.0 objects (450.0 tight, 0.0 vague)")
    link = tab.attribute("Download the figures", "href") else panic("there's no link")
    expect ann.get(link).contains("AD 1–50,1,50,450.000000000,0.000000000,450.000000000")
  })
}

test "a stray space doesn't let a group be reported twice" {
  play(() => {
    Archive { ann, box, .. } = mill_lane()
    _ = ann.send(Server.groups.add(box, report("Grey ware", 10, 1, 50)))
    again = report(each("Grey  ware", "Grey ware\u{200b}"), 10, 1, 50)
    expect ann.send(Server.groups.add(box, again)) fails e
      and e.message.starts_with("This box already has that group.")
    _ = ann.send(Server.groups.add(box, report("Greyware", 10, 1, 50)))
  })
}

// ## Drawn spellings

const spaces: List<Text> = [" ", "\u{a0}", "\t", "\n", "\u{202f}", "\u{2003}", "\u{3000}", "\u{85}"]
const unseen: List<Text> = ["\u{200b}", "\u{2060}", "\u{feff}", "\u{ad}"]

fn some_of(edit dice: random.Rng, choices: [Text]) -> Text {
  var text = ""
  for _ in 0..dice.below(3) { text.add(choices[dice.below(choices.size)]) }
  text
}

// Returns the same words with other capitals and spaces, and with unseen characters anywhere.
fn mistyped(edit dice: random.Rng, words: Str) -> Text {
  var text = some_of(edit dice, spaces + unseen)
  for c in words.chars {
    if c == ' ' {
      text.add(some_of(edit dice, spaces + unseen))
      text.add(spaces[dice.below(spaces.size)])
    } else {
      text.add(if dice.below(2) == 0 { "{c}".upper_ascii() } else { "{c}" })
    }

    text.add(some_of(edit dice, unseen))
  }

  text + some_of(edit dice, spaces + unseen)
}

// No two of these are the same name.
const wordings: List<Text> = ["ab c", "a bc", "abc", "ab-c"]

test "texts are the same just when their words are, wherever they're compared" (seed: u32) {
  set_time_limit(5m)
  play(() => {
    Archive { curator, ann, dig, box, .. } = mill_lane()
    var dice = random.new(seed), typed = List<Text>()
    for i in 0..10 {
      words = wordings[dice.below(wordings.size)]
      (text, is_repeat) = (mistyped(edit dice, words), typed.has(words))
      typed.push(words)
      expect (add_excavation(curator, "Dig {i}", text, "East Kent") fails _) == is_repeat
      expect (add_box(curator, dig, text) fails _) == is_repeat
      expect (ann.send(Server.groups.add(box, report(text, 1, 1, 50))) fails _) == is_repeat

      id = add_excavation(curator, text, "D{i}", text)
      _ = add_box(curator, id, "1")
      expect curator.send(Server.excavations.one(id)).title.ends_with("(D{i})") == is_repeat
      wanted = Selection { region: mistyped(edit dice, words) }
      expect ann.send(Server.timeline.show(wanted, none)).totals.boxes
        == typed.count(it => it == words)

      // East Kent is the other one.
      expect ann.send(Server.excavations.regions()).size == Set.of(typed).size + 1
    }
  })
}

test "no new text is saved that has nothing to see in it" {
  play(() => {
    Archive { curator, ann, dig, box, .. } = mill_lane()
    blank = each("\u{ad}", " \u{ad}\u{200b}\u{a0}\u{2060}\u{feff}", "\u{ad}\u{200d}")
    details = curator.send(Server.excavations.one(dig)).details
    for new in [
      ExcavationDetails { ..details, code: "Q1", name: blank },
      ExcavationDetails { ..details, code: blank },
      ExcavationDetails { ..details, code: "Q1", region: blank },
    ] {
      expect curator.send(Server.excavations.add(new)) fails e and e.kind is :invalid
      expect curator.send(Server.excavations.update(dig, Edit.of(details, new))) fails e
        and e.kind is :invalid
    }

    labeled = curator.send(Server.boxes.one(box)).details
    relabeling = Server.boxes.update(box, Edit.of(labeled, BoxDetails { ..labeled, label: blank }))
    expect add_box(curator, dig, blank) fails e and e.kind is :invalid
    expect curator.send(relabeling) fails e and e.kind is :invalid

    (id, nameless) = (ann.send(Server.groups.add(box, jars)), report(blank, 60, 1, 300))
    expect ann.send(Server.groups.add(box, nameless)) fails e and e.kind is :invalid
    expect ann.send(Server.groups.correct(id, Edit.of(jars, nameless))) fails e
      and e.kind is :invalid
    expect curator.send(Server.groups.amend(id, Edit.of(jars.finds, nameless.finds))) fails e
      and e.kind is :invalid
  })
}

test "a form says which field is blank, and suggests a region however it's spaced" {
  play(() => {
    Archive { curator, ann, box, .. } = mill_lane()
    _ = add_excavation(curator, "Quay", "Q1", "West\u{a0}Ke\u{ad}nt")
    office = curator.open_tab("/excavations")
    office.click("Add an excavation")
    office.type("Name", "Marsh Lock")
    office.type("Site code", "ML85")
    office.type(css("dialog [role=combobox]"), "west  kent")
    wait(1s)
    expect office.count(css("[role=option]")) == 1
    office.type(css("dialog [role=combobox]"), "\u{ad}")
    office.press_in("Site code", "enter")
    expect office.texts(css(".field-error")) == ["This can't be blank."]

    _ = ann.send(Server.groups.add(box, jars))
    tab = each(ann, curator).open_tab("/boxes/{box}")
    tab.click("Correct Jars")
    tab.type(css("#description"), "\u{ad}")
    tab.click("Save")
    expect tab.texts(css(".field-error")) == ["This can't be blank."]
  })
}

test "a table's search finds a text however either was typed" (seed: u32) {
  set_time_limit(2m)
  play(() => {
    Archive { curator, ann, bo, .. } = mill_lane()
    var dice = random.new(seed)
    texts =
      ["old quay", "oq 91", "west sussex", "xy 7", "grey ware"].map(it => mistyped(edit dice, it))
    box = add_box(curator, add_excavation(curator, texts[0], texts[1], texts[2]), texts[3])
    _ = ann.send(Server.groups.add(box, report(texts[4], 1, 1, 50)))
    _ = offer(bo, box, texts[4], 1, 10)
    decide_oldest(curator, true)

    for (address, words) in [
      ("/excavations", "old quay oq 91 west sussex"),
      ("/boxes", "old quay xy 7"),
      ("/datings?show=decided", "old quay xy 7 grey ware"),
    ] {
      tab = ann.open_tab(address)
      tab.type(css("input[type=search]"), mistyped(edit dice, words).replace("\n", " "))
      wait(2s)
      expect tab.count(css("tbody a")) == 1
    }
  })
}

// Scenes in which people offer second datings and decide on them.
import calls { Edit }
import test_tabs { css, role }
import server/scenarios { becomes_true, wait }
import ./groups
import ./main { play }
import ./proposals
import ./support/archives { Archive, archive_with_jars }
import ./support/records { decide_oldest, group_named, jars, offer, report }
import ./support/screens { table_rows }

with scenarios, test_tabs

test "a specialist offers a second dating, and sees what the curator decides" {
  play(() => {
    Archive { curator, ann, bo, box, .. } = archive_with_jars()
    _ = ann.send(Server.groups.add(box, report("Lamps", 2, 1, 10)))
    bench = bo.open_tab("/boxes/{box}")
    bench.click("Offer a second dating for Jars")
    bench.type("Earliest date", "10 BC")
    bench.type("Latest date", "40")
    bench.type("Your reasons", "Stamped by Ateius")
    bench.click("Send to the curator")
    expect bench.texts(css(".dating .badge")) == ["In the chart", "Waiting", "In the chart"]
    expect not bench.is_visible("Accept") and not bench.is_visible("Offer a second dating for Jars")

    office = curator.open_tab("/datings")
    expect office.texts(css("nav .badge")) == ["1"]
    expect office.texts(css(".range"))
      == ["AD 1–300 300 years, vague", "10 BC–AD 40 50 years, tight"]
    expect office.texts(css(".scale > *")) == ["10 BC", "AD 300", "10 BC", "AD 300"]
    (button, verb, first, second) = each(
      ("Accept", "Accepted", "Replaced", "In the chart"),
      ("Decline", "Declined", "In the chart", "Declined"),
    )
    office.type("Note on bo's dating of Jars", "I've seen the stamp.")
    office.click("{button} bo's dating of Jars")
    expect office.is_visible("Nothing is waiting for a decision.")
    expect office.count(css("nav .badge")) == 0 and office.has_text(css(".toast"), verb)

    office.click("Decided")
    wait(1s)
    expect table_rows(office)[0]
      .starts_with("Jars | Mill Lane, box 1 | 10 BC–AD 40 | bo | {second}")
    expect becomes_true(15s, () => bench.is_visible("{verb} by Cora Vance: I've seen the stamp."))
    expect bench.texts(css(".dating .badge")) == [first, second, "In the chart"]
  })
}

test "a waiting dating is shown against the one in the chart, with both sides' reasons" {
  play(() => {
    Archive { curator, ann, bo, box, .. } = archive_with_jars()
    _ = offer(bo, box, "Jars", 1, 50, "Early rims")
    decide_oldest(curator, true)
    _ = offer(ann, box, "Jars", 51, 100, "Late rims")
    expect curator.open_tab("/datings").texts(css(".dating .note")) == ["Early rims", "Late rims"]
  })
}

test "withdrawing a second dating hands the group back to its reporter" {
  play(() => {
    Archive { ann, bo, box, .. } = archive_with_jars()
    _ = offer(bo, box, "Jars", 1, 50)
    (reporter, author) = (ann.open_tab("/boxes/{box}"), bo.open_tab("/datings"))
    expect not reporter.is_visible("Correct Jars") and not reporter.is_visible("Withdraw my dating")
    author.click("Withdraw my dating")
    author.click("Withdraw")
    expect becomes_true(15s, () => reporter.is_visible("Correct Jars"))
  })
}

test "Accept is stopped once if the group has changed under the curator's eyes" {
  play(() => {
    Archive { curator, bo, box, .. } = archive_with_jars()
    _ = offer(bo, box, "Jars", 1, 50)
    tab = curator.open_tab("/datings")
    recount = Edit.of(jars.finds, report("Jars", 6_000, 1, 300).finds)
    _ = curator.send(Server.groups.amend(group_named(bo, box, "Jars").summary.id, recount))
    wait(15s)
    tab.click("Accept bo's dating of Jars")
    expect tab.has_text(css("body"), "has changed since") and tab.count(css(".group")) == 1
    tab.click("Accept bo's dating of Jars")
    expect tab.count(css(".group")) == 0
  })
}

test "a curator's note is still there after a look at earlier decisions" {
  play(() => {
    Archive { curator, bo, box, .. } = archive_with_jars()
    _ = offer(bo, box, "Jars", 1, 50)
    tab = curator.open_tab("/datings")
    tab.type("Note on bo's dating of Jars", "I've seen the stamp.")
    for label in ["Decided", "Waiting"] {
      tab.click(role(:tab, label))
      wait(1s)
    }

    tab.click("Accept bo's dating of Jars")
    expect bo.send(Server.proposals.decided())[0].decision?.note == "I've seen the stamp."
  })
}

type Interruption = others_work | reload | other_screen | other_tabs

// Stet puts typing back in its field, or else quotes it in a notice.
test "reasons and notes outlast anything that isn't a Cancel" {
  set_time_limit(2m)
  play(() => {
    Archive { curator, ann, bo, box, .. } = archive_with_jars()
    _ = offer(bo, box, "Jars", 1, 50)
    (person, address, field) = each(
      (copy curator, Text("/datings"), "Note on bo's dating of Jars"),
      (curator, "/boxes/{box}", "Note on bo's dating of Jars"),
      (bo, "/boxes/{box}", "What the dates rest on (optional)"),
    )
    tab = person.open_tab(address)
    tab.type(field, "Stamped by Ateius")
    wait(2s)
    match each(Interruption.all) {
      :others_work => _ = (
        offer(ann, box, "Jars", 51, 100),
        ann.send(Server.groups.add(box, report("Lamps", 2, 1, 10))),
      )
      :reload => tab.reload()
      :other_screen => {
        tab.click(css("nav a", text: "Excavations"))
        tab.back()
      }
      :other_tabs => for label in tab.texts(role(:tab)).reversed() {
        tab.click(role(:tab, label))
        wait(1s)
      }
    }

    wait(15s)
    expect tab.value(field) == "Stamped by Ateius" or tab.screen().contains("Stamped by Ateius")
  })
}

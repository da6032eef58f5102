// Follows the header's links, and measures it in a real browser.
import test_tabs { css }
import server/scenarios
import ./main { play }
import ./support/archives { Archive, archive_with_jars }
import ./support/backlog { backlog }
import ./support/records { decide_oldest, offer }
import ./support/users { invited }

with scenarios, test_tabs

test "a curator's header fits at any width, however long their name is" {
  set_time_limit(5m)
  play(() => {
    Archive { bo, box, .. } = archive_with_jars()
    _ = offer(bo, box, "Jars", 1, 50)
    (ed, _) = invited("ed", :curator, shown_as: each(Text("Ed Marsh"), "W".repeat(100)))
    tab = ed.open_tab("/boxes")

    // The layout changes just above 768 and 1,024.
    for width in [280, 390, 768, 769, 900, 1_024, 1_025, 1_400] {
      tab.resize(width, 600)
      for part in [".shell > header", "header > nav"] {
        expect not tab.overflows_horizontally(css(part))
      }

      button = tab.bounding_box("Sign out")
      expect button.x + button.width <= F64(width - 16)
      for other in ["People", "Your account"] {
        expect not tab.bounding_box(other).overlaps(button)
      }
    }
  })
}

test "everyone can open the chart from the header, by mouse or keyboard, at a desk or on a phone" {
  set_time_limit(5m)
  play(() => {
    world = backlog()
    tab = each(copy world.curator, copy world.ann, invited("rae", :reader).0).open_tab("/")
    tab.resize(each(1_280, 390), 800)
    link = css("header nav a", text: "Timeline")
    for address in ["/excavations", "/boxes", "/datings", "/boxes/{world.box}", "/account"] {
      for is_by_key in [false, true] {
        tab.visit(address)
        if is_by_key { tab.press_in(link, "enter") } else { tab.click(link) }
        expect tab.address() == "/" and tab.has_text(css(".headlines"), "550")
      }
    }
  })
}

// Stet leaves the address off a link whose data doesn't fit it, and says nothing until it's
// pressed.
test "every screen's links have addresses, and each in the header leads to its screen" {
  set_time_limit(5m)
  play(() => {
    world = backlog()
    decide_oldest(world.curator, true)
    (viewer, is_curator) =
      each((copy world.curator, true), (copy world.ann, false), (invited("rae", :reader).0, false))
    var links: List<(Text, Text)> = [
      (css(".brand"), "Timeline"),
      (css("header nav a", text: "Timeline"), "Timeline"),
      (css("header nav a", text: "Excavations"), "Excavations"),
      (css("header nav a", text: "Boxes"), "Boxes"),
      (css("header nav a", showing: "Datings"), "Second datings"),
      ("Your account", "Your account"),
    ]
    if is_curator { links.push((css("header nav a", text: "People"), "People")) }

    tab = viewer.open_tab("/")
    for address in [
      "/",
      "/?material=coins",
      "/excavations",
      "/excavations/{world.dig}",
      "/boxes",
      "/boxes/{world.box}",
      "/boxes/import/finds",
      "/datings",
      "/datings?show=decided",
      "/account",
      if is_curator { "/people" } else { "/boxes/import/boxes" },
    ] {
      tab.visit(address)
      expect tab.texts(css("a:not([href])")) == []
      expect tab.count(css(".shell > header a")) == links.size
    }

    for (link, title) in links {
      tab.click(link)
      expect tab.title() == title
      expect tab.count(css("header nav [aria-current=page]")) == Int(title != "Your account")
    }
  })
}

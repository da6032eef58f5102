// Measures the header in a real browser.
import test_tabs { css }
import server/scenarios { checkpoint }
import ./account { mailed_code, signed_in }
import ./groups { Archive }
import ./main { play }
import ./people { accept }
import ./proposals { archive_with_jars, redate }

with scenarios, test_tabs

test "a curator's header fits at any width, however long their name is" {
  set_time_limit(5m)
  play(() => {
    Archive { curator, bo, box, .. } = archive_with_jars()
    _ = redate(bo, box, 1, 50)
    (name, since) = (each(Text("Ed Marsh"), "W".repeat(100)), checkpoint())
    curator.send(Server.people.invite(name, "ed@example.com", :curator))
    accept(mailed_code("ed", since))
    tab = signed_in("ed").open_tab("/boxes")

    // The layout changes just above 768 and 1,024.
    for width in [280, 390, 768, 769, 900, 1_024, 1_025, 1_400] {
      tab.resize(width, 600)
      for part in [".shell > header", "header > nav"] {
        expect not tab.overflows_horizontally(css(part))
      }

      button = tab.bounding_box("Sign out")
      expect button.x + button.width <= F64(width - 16)
      for other in ["People", "Your account"] {
        expect not tab.bounding_box(other).overlaps(button)
      }
    }
  })
}

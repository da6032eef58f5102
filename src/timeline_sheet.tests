import test_tabs { css }
import server/scenarios { anonymous }
import ./groups
import ./main { play }
import ./support/archives { Archive, mill_lane, worked_archive }
import ./support/records { report }

test "the sheet has the chart that's on the screen, unrounded" with scenarios, test_tabs {
  play(() => {
    Archive { ann, box, .. } = worked_archive()
    for group in [report("Phial", 1, -50, 100, :glass), report("Cups", 3, 1, 50, :glass)] {
      _ = ann.send(Server.groups.add(box, group))
    }

    tab = ann.open_tab("/?region=East+Kent&material=glass&tight=50")
    link = tab.attribute("Download the figures", "href") else panic("there's no link")

    // The writer is free to put quotes round any cell.
    expect ann.get(link).body.replace("\"", "").lines()[1..] == [
      "50–1 BC,-50,-1,0.000000000,0.333333333,0.333333333",
      "AD 1–50,1,50,3.000000000,0.333333333,3.333333333",
      "AD 51–100,51,100,0.000000000,0.333333334,0.333333334",
    ]
    expect ann.get(link).contains("Tight (within 50 years)")
    expect anonymous().get(link).status() == 401

    tab.visit("/")
    unfiltered = tab.attribute("Download the figures", "href") else panic("there's no link")
    expect ann.get(unfiltered).contains("AD 101–150,101,150,9.000000000,55.000000000,64.000000000")
  })
}

test "round dates are tight, and spread over both of their ends" with scenarios, test_tabs {
  play(() => {
    Archive { ann, box, .. } = mill_lane()
    _ = ann.send(Server.groups.add(box, report("Jars", 101, 100, 200)))
    tab = ann.open_tab("/")
    expect tab.count(css(".bar")) == 3
    expect tab.is_visible("AD 51–100: 1.0 objects (1.0 tight, 0.0 vague)")
    expect tab.is_visible("AD 101–150: 50.0 objects (50.0 tight, 0.0 vague)")
    expect tab.is_visible("AD 151–200: 50.0 objects (50.0 tight, 0.0 vague)")
    expect ann.get("/timeline.csv").body.replace("\"", "").lines()[1..] == [
      "AD 51–100,51,100,1.000000000,0.000000000,1.000000000",
      "AD 101–150,101,150,50.000000000,0.000000000,50.000000000",
      "AD 151–200,151,200,50.000000000,0.000000000,50.000000000",
    ]
  })
}

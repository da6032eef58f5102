import test_tabs
import server/scenarios { anonymous }
import ./groups { Archive, report }
import ./main { play }
import ./timeline { worked_archive }

test "the sheet has the chart that's on the screen, unrounded" with scenarios, test_tabs {
  play(() => {
    Archive { ann, box, .. } = worked_archive()
    for group in [report("Phial", 1, -50, 100, :glass), report("Cups", 3, 1, 50, :glass)] {
      _ = ann.send(Server.groups.add(box, group))
    }

    tab = ann.open_tab("/?region=Kent&material=glass&tight=50")
    link = tab.attribute("Download the figures", "href") else panic("there's no link")

    // The writer is free to put quotes round any cell.
    expect ann.get(link).body.replace("\"", "").lines()[1..] == [
      "50–1 BC,-50,-1,0.000000000,0.333333333,0.333333333",
      "AD 1–50,1,50,3.000000000,0.333333333,3.333333333",
      "AD 51–100,51,100,0.000000000,0.333333334,0.333333334",
    ]
    expect ann.get(link).contains("Tight (within 50 years)")
    expect anonymous().get(link).status() == 401

    tab.visit("/")
    unfiltered = tab.attribute("Download the figures", "href") else panic("there's no link")
    expect ann.get(unfiltered).contains("AD 101–150,101,150,9.000000000,55.000000000,64.000000000")
  })
}

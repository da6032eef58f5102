// A screen that draws something for each imported row freezes a tab once there are thousands.
import test_tabs { css }
import server/scenarios
import ./main { play }
import ./support/archives { Archive, mill_lane }
import ./support/imports { import_boxes, import_finds, lots, sheet_of }
import ./support/records { decide_all }

with scenarios, test_tabs

// Adds 400 boxes that have a group each, and 400 groups in box 1 that have a declined dating and a
// waiting one.
fn grow(archive: Archive, from: Int) {
  Archive { curator, ann, bo, bo_id, .. } = archive
  numbers = List.filled_by(400, n => from + n)
  import_boxes(curator, "Site code,Box\n{numbers.map(n => "ML98,B{n}").join("\n")}")
  import_finds(ann, sheet_of(numbers.map(n => "ML98,B{n},Jars,Pottery,3,1,200,")))
  import_finds(ann, lots(numbers, "1,200"))
  import_finds(bo, lots(numbers, "51,100"))
  _ = decide_all(curator, bo_id, false)
  import_finds(ann, lots(numbers, "101,150"))
}

test "no screen draws more when the archive's boxes, groups and datings have doubled" {
  set_time_limit(5m)
  play(() => {
    archive = mill_lane()
    addresses: List<Text> = [
      "/", "/excavations", "/excavations/{archive.dig}", "/boxes", "/boxes/{archive.box}",
      "/datings", "/datings?show=decided",
    ]
    var sizes = Map<Text, Int>()
    for from in [0, 400] {
      grow(archive, from)
      for address in addresses {
        tab = archive.curator.open_tab(address)
        size = tab.count(css("main *"))
        expect (address, size) == (address, sizes.get_or_insert(address, size))
        tab.close()
      }
    }
  })
}

// Follows README.md's worked example through the screens, from an empty server.
import test_tabs { BrowserTab, css }
import server/scenarios { TestClient, checkpoint }
import ./main { play }
import ./support/records { chart }
import ./support/screens { open_import, paste_cells, table_rows }
import ./support/users { accept, mailed_code, signed_in }

with scenarios, test_tabs

const boxes_sheet = """
  Site code,Box,Excavation,Region
  ML98,1,Mill Lane,Kent
  """

const finds_sheet = """
  Site code,Box,Description,Material,Count,Earliest,Latest
  ML98,1,Grey ware,Pottery,400,AD 1,AD 200
  ML98,1,Samian,Pottery,100,AD 1,AD 100
  ML98,1,Denarii,Coins,50,25 BC,AD 25
  """

fn invite_by_form(curator: TestClient, name: Str) -> TestClient {
  (tab, since) = (curator.open_tab("/people"), checkpoint())
  tab.click("Invite someone")
  tab.type("Their name", name)
  tab.type("Their email", "{name}@example.com")
  tab.click("Invite")
  accept(mailed_code(name, since))
  signed_in(name)
}

fn import_by_form(client: TestClient, link: Str, cells: Str) {
  tab = open_import(client, link)
  paste_cells(tab, cells)
  tab.click("Confirm")
}

fn headline(tab: BrowserTab) -> Text { copy tab.texts(css(".headlines dd"))[0] }

test "an empty server gets a chart, which moves once a second dating is accepted" {
  set_time_limit(2m)
  play(() => {
    curator = signed_in("curator")
    (ann, bo) = (invite_by_form(curator, "ann"), invite_by_form(curator, "bo"))
    import_by_form(curator, "Import boxes", boxes_sheet)
    import_by_form(ann, "Import finds", finds_sheet)

    tab = bo.open_tab("/")
    expect chart(bo) == [(-1, 25), (0, 175), (1, 150), (2, 100), (3, 100)]
    expect headline(tab) == "AD 1–50"
    expect table_rows(tab) == ["Mill Lane, box 1 | Grey ware (400), AD 1–200 | 100.0 | 100%"]

    tab.click("Mill Lane, box 1")
    tab.click("Offer a second dating for Grey ware")
    tab.type("Earliest date", "AD 51")
    tab.type("Latest date", "AD 100")
    tab.type("Your reasons", "Rim forms")
    tab.click("Send to the curator")
    expect chart(bo) == [(-1, 25), (0, 175), (1, 150), (2, 100), (3, 100)]

    curator.open_tab("/datings").click("Accept bo's dating of Grey ware")
    tab.visit("/")
    expect chart(bo) == [(-1, 25), (0, 75), (1, 450)] and headline(tab) == "AD 51–100"
    expect tab.has_text(css(".peak"), "Nothing does.") and table_rows(tab).is_empty()
  })
}

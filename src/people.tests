import tasks
import test_tabs { css, open_tab }
import server/scenarios { TestClient, anonymous, checkpoint, kill, start, stored_rows, wait }
import ./main { play }
import ./people
import ./reset
import ./roles { Role }
import ./support/users { accept, id_of, invite, invited, mailed_code, signed_in }

fn listed_names(staff: TestClient) -> List<Text> {
  staff.send(Server.people.list()).map(it => it.name).sorted()
}

test "a curator invites another, demotes them, and disables them" with scenarios, test_tabs {
  play(() => {
    (office, since) = (signed_in("curator").open_tab("/account"), checkpoint())
    office.click("People")
    office.click("Invite someone")
    office.type("Their name", "ann")
    office.type("Their email", "ann@example.com")
    office.type("Their role", "curator")
    office.click("Invite")
    accept(mailed_code("ann", since))

    ann = signed_in("ann")
    expect ann.send(Server.people.list()).size == 2
    office.click("Change ann@example.com")
    office.click("Make specialist")
    expect ann.send(Server.people.list()) fails e and e.kind is :forbidden
    office.click("Change ann@example.com")
    office.click("Disable")
    expect ann.send(Server.people.list()) fails e and e.kind is :signed_out
  })
}

test "nobody but a curator invites people, gives roles or disables anyone" with scenarios {
  play(() => {
    (ann, _) = invited("ann", each(:reader, :specialist))
    inviting = Server.people.invite("cy", "cy@example.com", :reader)
    expect ann.send(inviting) fails e and e.kind is :forbidden
    for person in signed_in("curator").send(Server.people.list()) {
      expect ann.send(Server.people.set_role(person.id, :curator)) fails e and e.kind is :forbidden
      expect ann.send(Server.people.set_disabled(person.id, true)) fails e and e.kind is :forbidden
    }
  })
}

test "a curator can disable another, even the first, but not themselves" with scenarios {
  play(() => {
    ((ann, ann_id), first) = (invited("ann", :curator), signed_in("curator"))
    ann.send(Server.people.set_disabled(id_of(ann, "curator"), true))
    expect first.send(Server.people.list()) fails e and e.kind is :signed_out
    expect ann.send(Server.people.set_disabled(ann_id, true)) fails e and e.kind is :forbidden
  })
}

test "two curators turn each other out at once, and one is left" with scenarios {
  play(() => {
    ((ann, ann_id), first) = (invited("ann", :curator), signed_in("curator"))
    (first_id, is_demotion) = (id_of(ann, "curator"), each(true, false))
    expect ann.send(Server.people.set_role(ann_id, :reader)) fails e and e.kind is :forbidden
    simulate(only: [], () => {
      replies = tasks.map_index(2, i => match i {
        0 if is_demotion => ann.post_call(Server.people.set_role(first_id, :reader))
        0 => ann.post_call(Server.people.set_disabled(first_id, true))
        else => first.post_call(Server.people.set_disabled(ann_id, true))
      })

      expect replies.count(reply => reply.status() < 300) == 1
    })
  })
}

test "someone who is disabled can't sign in until they're enabled again" with scenarios {
  play(() => {
    ((_, id), curator) = (invited("ann", :specialist), signed_in("curator"))
    curator.send(Server.people.set_disabled(id, true))
    expect anonymous().send(Server.account.sign_in("ann@example.com", "a-password")) fails _
    curator.send(Server.people.set_disabled(id, false))
    expect signed_in("ann").send(Server.account.me()).role is :specialist
  })
}

test "a withdrawn invitation's link is dead, and its address is free" with scenarios, test_tabs {
  play(() => {
    curator = signed_in("curator")
    (old_code, bos_code) = (invite(curator, "ann", :curator), invite(curator, "bo"))
    office = curator.open_tab("/people")
    office.click("Change ann@example.com")
    office.click("Withdraw the invitation")
    expect not office.screen().contains("ann@example.com")
    expect listed_names(curator) == ["Cora Vance", "bo"] and stored_rows("names").size == 2
    expect accept(old_code) fails _
    expect anonymous().send(Server.account.sign_in("ann@example.com", "a-password")) fails _

    // A new invitation brings back neither the old link nor the old role.
    new_code = invite(curator, "ann", :reader)
    expect accept(old_code) fails _
    for code in [new_code, bos_code] { accept(code) }
    expect signed_in("ann").send(Server.account.me()).role is :reader
  })
}

test "only a curator withdraws an invitation, and not once it's accepted" with scenarios {
  play(() => {
    curator = signed_in("curator")
    (code, id) = (invite(curator, "ann"), id_of(curator, "ann"))
    (other, _) = invited("bo", each(:reader, :specialist))
    expect other.send(Server.people.withdraw(id)) fails e and e.kind is :forbidden

    accept(code)
    expect curator.send(Server.people.withdraw(id)) fails e and e.code == "in_use"
    expect signed_in("ann").send(Server.account.me()).name == "ann"
  })
}

test "an invitation is withdrawn as it's accepted, and just one of those happens" with scenarios {
  play(() => {
    curator = signed_in("curator")
    (code, id) = (invite(curator, "ann"), id_of(curator, "ann"))
    simulate(only: [], () => {
      replies = tasks.map_index(2, i => match i {
        0 => anonymous().post_call(Server.reset.set_password(code, "a-password"))
        else => curator.post_call(Server.people.withdraw(id))
      })

      (is_accepted, is_withdrawn) = (replies[0].status() < 300, replies[1].status() < 300)
      expect is_accepted != is_withdrawn
      expect listed_names(curator).has("ann") == is_accepted
    })
  })
}

test "an invitation can't be used to rename or promote someone who has joined" with scenarios {
  play(() => {
    (ann, _) = invited("ann")
    again = Server.people.invite("Amy", each("ann@example.com", "ANN@example.com"), :curator)
    expect signed_in("curator").send(again) fails e and e.code == "taken"
    me = ann.send(Server.account.me())
    expect me.name == "ann" and me.role is :reader
  })
}

// ## Invitations whose sender has gone

test "a curator who is turned out can't come back by an invitation of their own" with scenarios {
  play(() => {
    ((ed, ed_id), cy) = (invited("ed", :curator), signed_in("curator"))
    code = invite(ed, "eddie", :curator)
    cy.send(each(Server.people.set_disabled(ed_id, true), Server.people.set_role(ed_id, :reader)))
    expect accept(code) fails _
    expect listed_names(cy) == ["Cora Vance", "ed"]
  })
}

test "a curator's waiting invitations go with them for good, and no others do"
    with scenarios, test_tabs {
  play(() => {
    ((ed, ed_id), cy, role) = (invited("ed", :curator), signed_in("curator"), each(Role.all))
    accept(invite(ed, "fay", role))
    (guss_code, _) = (invite(ed, "gus", role), invite(ed, "hal", role))
    hals_code = invite(cy, "hal", role)
    expect cy.open_tab("/people").texts(css("tbody tr > :first-child"))
      == ["Cora Vance", "ed", "fay", "gus Invited by ed", "hal Invited by Cora Vance"]

    kill()
    start([])
    for change in each(
      [Server.people.set_disabled(ed_id, true), Server.people.set_disabled(ed_id, false)],
      [Server.people.set_role(ed_id, :specialist), Server.people.set_role(ed_id, :curator)],
    ) {
      cy.send(change)
      expect accept(guss_code) fails _
      expect listed_names(cy) == ["Cora Vance", "ed", "fay", "hal"]
    }

    accept(hals_code)
    accept(invite(cy, "gus", role))
    for name in ["fay", "gus", "hal"] {
      expect signed_in(name).send(Server.account.me()).role == role
    }

    expect stored_rows("invitations").is_empty()
  })
}

test "a curator who changes a waiting invitation's role becomes its sender"
    with scenarios, test_tabs {
  play(() => {
    ((ed, ed_id), cy) = (invited("ed", :curator), signed_in("curator"))
    (code, since) = (invite(cy, "gus", :reader), checkpoint())
    ed.send(Server.people.set_role(id_of(ed, "gus"), :reader))
    expect cy.open_tab("/people").is_visible("Invited by Cora Vance")
    ed.send(Server.people.set_role(id_of(ed, "gus"), :curator))
    expect cy.open_tab("/people").is_visible("Invited by ed")
    wait(1m)
    expect since.outgoing_calls("MAIL").is_empty()

    if each(true, false) {
      accept(code)
      expect signed_in("gus").send(Server.account.me()).role is :curator
    } else {
      cy.send(Server.people.set_disabled(ed_id, true))
      expect accept(code) fails _
      expect listed_names(cy) == ["Cora Vance", "ed"]
    }
  })
}

test "a role that's given as its giver is disabled doesn't outlast them" with scenarios {
  play(() => {
    ((ed, ed_id), cy) = (invited("ed", :curator), signed_in("curator"))
    _ = invite(cy, "gus")
    gus_id = id_of(cy, "gus")
    simulate(only: [], () => {
      replies = tasks.map_index(2, i => match i {
        0 => ed.post_call(Server.people.set_role(gus_id, :curator))
        else => cy.post_call(Server.people.set_disabled(ed_id, true))
      })

      expect replies[0].status() < 500 and replies[1].status() < 300
      waiting = cy.send(Server.people.list()).filter(it => it.is_invited).map(it => it.role)
      expect if replies[0].status() < 300 { waiting.is_empty() } else { waiting == [:reader] }
    })
  })
}

test "asking for a lost link doesn't free an invitation from its sender" with scenarios {
  play(() => {
    (ed, ed_id) = invited("ed", :curator)
    _ = invite(ed, "eddie", :curator)
    wait(11m)
    since = checkpoint()
    anonymous().send(Server.reset.send_link("eddie@example.com"))
    code = mailed_code("eddie", since)
    signed_in("curator").send(Server.people.set_disabled(ed_id, true))
    expect accept(code) fails _
  })
}

test "an invitation that's sent as its sender is turned out doesn't outlast them" with scenarios {
  play(() => {
    ((ed, ed_id), cy) = (invited("ed", :curator), signed_in("curator"))
    removal = each(Server.people.set_disabled(ed_id, true), Server.people.set_role(ed_id, :reader))
    simulate(only: [], () => {
      replies = tasks.map_index(2, i => match i {
        0 => ed.post_call(Server.people.invite("eddie", "eddie@example.com", :curator))
        else => cy.post_call(removal)
      })

      expect replies[0].status() < 500 and replies[1].status() < 300
      expect listed_names(cy) == ["Cora Vance", "ed"]
    })
  })
}

test "someone who accepts as their sender is disabled is either in or gone" with scenarios {
  play(() => {
    ((ed, ed_id), cy) = (invited("ed", :curator), signed_in("curator"))
    code = invite(ed, "gus", :reader)
    simulate(only: [], () => {
      replies = tasks.map_index(2, i => match i {
        0 => anonymous().post_call(Server.reset.set_password(code, "a-password"))
        else => cy.post_call(Server.people.set_disabled(ed_id, true))
      })

      expect replies[0].status() < 500 and replies[1].status() < 300
      expect listed_names(cy).has("gus") == (replies[0].status() < 300)
    })
  })
}

// Plays generated changes to accounts on the real server, and on a plain model that's written from
// NOTES.md. People has to list the same accounts after each step, and old links have to stay dead.
import random
import server/scenarios { TestClient, kill, start, wait }
import ./main { play }
import ./people
import ./roles { Role }
import ./support/users { accept, id_of, invite, invited, signed_in }

with scenarios

data Link { sender: Text, code: Text }

// Someone has a `link` until they accept it.
data Account { name: Text, id: Text, role: Role, is_disabled: Bool = false, link: Link? = none }

data Model { accounts: List<Account>, dead_codes: List<Text> = [] }

type Step = invite | resend | accept | withdraw | give_role | disable | enable | crash

const steps: List<Step> = Step.all + [:invite, :invite, :accept, :enable]

fn Model.withdraw_where(edit self, is_withdrawn: fn(Account) -> Bool) {
  @dead_codes.append(@accounts.filter(it => is_withdrawn(it)).filter_map(it => it.link?.code))
  @accounts.retain(it => not is_withdrawn(it))
}

fn Account.is_in_charge(self) -> Bool { @role is :curator and not @is_disabled and @link is none }

fn Model.take_step(edit self, edit dice: random.Rng, new_name: Str) {
  curators = @accounts.filter(it => it.is_in_charge())
  actor = copy curators[dice.below(curators.size)]
  (client, step) = (signed_in(actor.name), steps[dice.below(steps.size)])
  role = if dice.below(2) == 0 { Role.curator } else { Role.all[dice.below(3)] }
  if step is :invite {
    link = Link { sender: actor.name, code: invite(client, new_name, role) }
    @accounts.push(Account { name: new_name, id: id_of(client, new_name), role, link })
  } else if step is :crash {
    kill()
    start([])
  } else {
    targets = @accounts.filter(it => it.id != actor.id and it.suits(step))
    if targets.is_empty() { return }
    @change(client, actor.name, targets[dice.below(targets.size)], step, role)
  }
}

fn Account.suits(self, step: Step) -> Bool {
  match step {
    :resend | :accept => @link is not none and not @is_disabled
    :withdraw => @link is not none
    :enable => @is_disabled and @link is none
    else => true
  }
}

fn Model.change(edit self, client: TestClient, actor: Str, was: Account, step: Step, role: Role) {
  var now = copy was
  match step {
    :resend => {
      now.link = Link { sender: actor, code: invite(client, was.name, role) }
      now.role = role
    }
    :accept => {
      accept(was.link?.code else panic("they're waiting"))
      now.link = none
    }
    :withdraw => client.send(Server.people.withdraw(was.id))
    :give_role => {
      client.send(Server.people.set_role(was.id, role))
      now.role = role
      if role != was.role {
        now.link = was.link.map(link => Link { ..link, sender: actor })
      }
    }
    else => {
      client.send(Server.people.set_disabled(was.id, step is :disable))
      now.is_disabled = step is :disable
    }
  }

  if was.link is some(link) and now.link?.code != link.code { @dead_codes.push(link.code) }
  @accounts = @accounts.map(it => if it.id == was.id { now } else { it })
  if step is :withdraw { @withdraw_where(it => it.id == was.id) }
  if not now.is_in_charge() { @withdraw_where(it => it.link?.sender == was.name) }
}

fn Model.check(self) {
  curator = @accounts.first_where(it => it.is_in_charge()) else panic("one is always left")
  listed = signed_in(curator.name).send(Server.people.list()).sorted_by(it => it.id[..])
  expected = @accounts.sorted_by(it => it.id[..])
  expect listed.map(it => (it.email, it.role, it.is_disabled, it.is_invited))
    == expected.map(it => ("{it.name}@example.com", it.role, it.is_disabled, it.link is not none))
  expect listed.map(it => it.invited_by)
    == expected.map(it => it.link?.sender.replace("curator", "Cora Vance"))
}

test "an invitation works just while its last sender has been a curator throughout" (seed: u32) {
  set_time_limit(5m)
  play(() => {
    first = Account { name: "curator", id: id_of(signed_in("curator"), "curator"), role: :curator }
    var model = Model { accounts: [first] }, dice = random.new(seed)
    for name in ["ed", "di"] {
      model.accounts.push(Account { name, id: invited(name, :curator).1, role: :curator })
    }

    for number in 0..40 {
      model.take_step(edit dice, "guest{number}")
      model.check()

      // This keeps the scene under the limits on signing in and on trying links.
      wait(5m)
    }

    for code in model.dead_codes { expect accept(code) fails e and e.kind is :invalid }
  })
}

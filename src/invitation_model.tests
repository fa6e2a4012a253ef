// Plays generated steps with five addresses, and compares People, and the links that work, with a
// plain model of the rules for invitations.
import random
import server/scenarios { TestClient }
import ./main { play }
import ./people
import ./roles { Role }
import ./team { accept, invite, signed_in }

type Number = Int where 0 <= it < 5

// The first admin is number 0. Nothing is done to them, so that someone can always read People.
type Other = Int where 1 <= it < 5

type Deed = invite(Role) | set_role(Role) | disable | enable | delete
type Step = act(by: Number, on: Other, deed: Deed) | accept(Other)
type Steps = List<Step> where it.size <= 25

// `owner` is none once they've accepted.
data Account { role: Role, owner: Int? = none, is_disabled: Bool = false }

data Model {
  accounts: Map<Int, Account>,
  ids: Map<Int, Text> = Map(),
  links: Map<Int, Text> = Map(),  // the last that each was mailed
  working_links: Set<Int> = Set(),
}

test "whatever happens, in any order, an invitation lasts while its owner could send it" (
  steps: Steps,
) with scenarios {
  set_time_limit(5m)
  compare(steps)
}

test "that also holds through a run of 1,500 steps" with scenarios {
  set_time_limit(5m)
  var rng = random.new(1)
  compare(List.filled_by(1_500, _ => {
    (by, on) = (Number.of(rng.below(5)) else never, Other.of(1 + rng.below(4)) else never)
    role = Role.all[rng.below(3)]
    deeds: List<Deed> = [:invite(role), :invite(role), :set_role(role), :disable, :enable, :delete]

    // An account is never removed, so two addresses don't accept, and can always be invited.
    if on <= 2 and rng.below(8) == 0 { :accept(on) } else { :act(by, on, deeds[rng.below(6)]) }
  }))
}

fn compare(steps: [Step]) {
  play(() => {
    var model = Model { accounts: Map.of([0], n => (n, Account { role: :admin })) }
    first: List<Step> = [
      :act(0, 1, :invite(:admin)),
      :accept(1),
      :act(1, 2, :invite(:staff)),
      :accept(2),
      :act(1, 3, :invite(:admin)),
      :act(2, 4, :invite(:volunteer)),
    ]

    // The ending shows who owns what's left.
    last: List<Step> = [:act(0, 1, :set_role(:staff)), :act(0, 2, :disable), :accept(3), :accept(4)]
    admin = signed_in("admin")
    for step in first + steps + last {
      match step {
        :act(by, on, deed) => if model.allows(by, on, deed) { act(edit model, by, on, deed) }
        :accept(n) => if model.links.get(n) is some(link) {
          expect accept(link) == model.working_links.has(n)
          if model.working_links.swap_remove(n) { model.account(n).owner = none }
        }
      }

      expect_same(admin, edit model)
    }
  })
}

fn name(n: Int) -> Text {
  if n == 0 { "admin" } else { "p{n}" }
}

fn act(edit model: Model, by: Int, on: Int, deed: Deed) {
  (client, id) = (signed_in(name(by)), model.ids.get(on) else "")
  match deed {
    :invite(role) => model.links[on] = invite(client, name(on), role)
    :set_role(role) => client.send(Server.people.set_role(id, role))
    :disable => client.send(Server.people.set_disabled(id, true))
    :enable => client.send(Server.people.set_disabled(id, false))
    :delete => client.send(Server.people.withdraw(id))
  }

  model.apply(by, on, deed)
}

fn expect_same(admin: TestClient, edit model: Model) {
  everyone = admin.send(Server.people.list())
  for n in 0..5 {
    person = everyone.first_where(it => it.email == "{name(n)}@example.com")
    expect person.map(it => (it.role, it.is_invited, it.is_disabled))
      == model.accounts.get(n).map(it => (it.role, it.owner is not none, it.is_disabled))
    if person is some(found) { model.ids[n] = found.id }
  }
}

// ## The model

fn Model.account(self, n: Int) -> edit Account { @accounts.get(n) else never }

fn Account.could_send(self, role: Role) -> Bool {
  @owner is none and not @is_disabled and (@role is :admin or (@role, role) == (:staff, :volunteer))
}

// people.tests has the refusals, so the steps that would be refused are skipped here.
fn Model.allows(self, by: Int, on: Int, deed: Deed) -> Bool {
  actor = @accounts.get(by) else return false
  target = @accounts.get(on) else return deed is :invite(role) and actor.could_send(role)
  by != on and actor.could_send(target.role) and match deed {
    :invite(role) => target.owner is not none and not target.is_disabled and actor.could_send(role)
    :set_role(_) => actor.role is :admin
    :delete => target.owner is not none
    :disable | :enable => true
  }
}

fn Model.apply(edit self, by: Int, on: Int, deed: Deed) {
  match deed {
    :invite(role) => {
      @accounts[on] = Account { role, owner: by }
      @working_links.add(on)
    }
    :set_role(role) => {
      edit target = @account(on)
      if target.owner is not none and target.role != role { target.owner = by }
      target.role = role
    }
    :disable => @account(on).is_disabled = true
    :enable => @account(on).is_disabled = false
    :delete => _ = @accounts.swap_remove(on)
  }

  before = copy @accounts
  @accounts.retain((_, it) => it.owner is not some(n) or before.get(n)?.could_send(it.role) == true)
  for n in 1..5 {
    if @accounts.get(n)?.is_disabled != false { _ = @working_links.swap_remove(n) }
  }
}

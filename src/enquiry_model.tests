// Plays generated steps with three animals, and compares the server with a plain model of the
// rules for enquiries and reservations.
import calls { Seen }
import random
import server/scenarios
import ../share/status { Departure, HoldReason }
import ./care
import ./chores
import ./inbox
import ./main { play }
import ./team { Team, ask }

type Number = Int where 0 <= it < 3

// Enquiries are counted back from the latest, so that most steps find an open one.
type Step =
  | ask(Number)
  | enter(Number)
  | contact(Number)
  | close(Number)
  | reserve(Number, Number)
  | cancel(Number)
  | hold(Number)
  | end_hold(Number)
  | bond(Number, Number)
  | part(Number)
  | depart(Number, Departure)
  | take_back(Number)

type Steps = List<Step> where it.size <= 25

// `partner` is its own number, if it's single.
data Pet { id: Text, partner: Int, hold: HoldReason? = none, is_gone: Bool = false }

// Only the enquiry knows of a reservation here.
data Asked { about: List<Int>, label: Text = "New", reserved: List<Int> = [] }

data Model { pets: List<Pet>, asked: List<Asked> = [] }

test "whatever happens, in any order, enquiries and reservations follow their rules" (steps: Steps)
    with scenarios {
  set_time_limit(5m)
  compare(steps)
}

test "they also follow them through a run of 600 steps" with scenarios {
  set_time_limit(5m)
  var rng = random.new(1)
  compare(List.filled_by(600, _ => {
    (n, m) = (Number.of(rng.below(3)) else never, Number.of(rng.below(3)) else never)
    choices: List<Step> = [
      :ask(n),
      :enter(n),
      :contact(m),
      :close(m),
      :reserve(n, m),
      :reserve(n, 0),
      :cancel(m),
      :hold(n),
      :end_hold(n),
      :end_hold(m),
      :bond(n, m),
      :part(n),
      :depart(n, Departure.all[m % 2]),
      :take_back(n),
      :take_back(m),
    ]

    choices[rng.below(choices.size)]
  }))
}

fn compare(steps: [Step]) {
  play(() => {
    team = Team()
    var model = Model { pets: List.filled_by(3, n => Pet { id: team.publish("Pet"), partner: n }) }
    first: List<Step> = [:ask(0), :ask(1), :ask(0)]
    for step in first + steps {
      is_refused = send(team, model, step) fails e and e.kind is :invalid | :not_found
      expect is_refused != model.allows(step)
      if not is_refused { model.apply(step) }
      expect_same(team, model)
    }
  })
}

fn send(team: Team, model: Model, step: Step) {
  (ids, next) = (model.pets.map(pet => copy pet.id), "{model.asked.size}")
  match step {
    :ask(n) => ask(ids[n], next)
    :enter(n) => team.enter(ids[n], next)
    :contact(back) => team.contact("{model.latest(back)}")
    :close(back) => team.close("{model.latest(back)}")
    :reserve(n, back) => team.reserve(ids[n], "{model.latest(back)}")
    :cancel(back) => team.cancel("{model.latest(back)}")
    :hold(n) => team.hold(ids[n])
    :end_hold(n) => team.end_hold(ids[n])
    :bond(n, m) => team.bond(ids[n], ids[m])
    :part(n) => team.part(ids[n])
    :depart(n, how) => team.staff.send(Server.care.depart(team.seen(ids[n]), how, ""))
    :take_back(n) => team.take_back(ids[n])
  }
}

fn Model.allows(self, step: Step) -> Bool {
  match step {
    :ask(n) => @is_shown(n)
    :enter(n) | :hold(n) | :depart(n, _) => not @pets[n].is_gone
    :contact(back) => @asked[@latest(back)].label == "New"
    :close(back) => @asked[@latest(back)].is_open()
    :reserve(n, back) => @is_free(n)
      and @is_on_record(@latest(back), n)
      and @asked[@latest(back)].label is "New" | "Contacted"
    :cancel(back) => @asked[@latest(back)].label == "Reserved"
    :end_hold(n) => @pets[n].hold is not none and @is_free(n)
    :bond(n, m) => n != m and [n, m].all(it => @is_free(it) and @pets[it].partner == it)
    :part(n) => @pets[n].partner != n and @reserver(n) is none
    :take_back(n) => @pets[n].is_gone
  }
}

fn Model.apply(edit self, step: Step) {
  match step {
    :ask(n) | :enter(n) => @asked.push(Asked { about: @pair(n) })
    :contact(back) | :cancel(back) => @relabel(@latest(back), "Contacted")
    :close(back) => @relabel(@latest(back), "Closed: Withdrew")
    :reserve(n, back) => {
      @relabel(@latest(back), "Reserved", reserved: @pair(n))
      for it in @pair(n) { @pets[it].hold = @pets[it].hold else :adoption }
    }
    :hold(n) => @pets[n].hold = :medical
    :end_hold(n) => @pets[n].hold = none
    :bond(n, m) => (@pets[n].partner, @pets[m].partner) = (m, n)
    :part(n) => {
      for it in @pair(n) { @pets[it].partner = it }
    }
    :depart(n, how) => {
      if @reserver(n) is some(i) {
        @relabel(i, if how is :adopted { "Closed: Adopted" } else { "Contacted" })
      }

      for it in @pair(n) { (@pets[it].is_gone, @pets[it].hold) = (true, none) }
    }
    :take_back(n) => {
      for it in @pair(n) { (@pets[it].is_gone, @pets[it].hold) = (false, :returned) }
    }
  }
}

fn expect_same(team: Team, model: Model) {
  numbers = List.filled_by(model.asked.size, i => i)
  (open, closed) = (
    numbers.filter(i => model.asked[i].is_open()),
    numbers.filter(i => not model.asked[i].is_open()),
  )
  expect labels(team.staff.send(Server.inbox.list(true, 1))) == model.labels(open)
  expect labels(team.staff.send(Server.inbox.list(false, 1))) == model.labels(closed.reversed())

  due = open.filter(
    i => model.asked[i].label == "New" or model.asked[i].about.all(n => model.pets[n].is_gone)
  )
  expect team.staff.send(Server.chores.list()).enquiries.map(it => copy it.sender)
    == due.map(i => "Visitor {i}")

  for n, pet in model.pets {
    record = team.record(pet.id)
    hold = if record.situation.status is :on_hold(it) { some(it.reason) } else { none }
    expect hold == pet.hold and record.reserved_for == model.reserver(n).map(i => "Visitor {i}")
    expect (record.standing is :available) == model.is_shown(n)
    expect labels(team.staff.send(Server.inbox.on_record(pet.id, 1)))
      == model.labels((open + closed.reversed()).filter(i => model.is_on_record(i, n)))
  }
}

fn labels(page: inbox.Page) -> List<Text> {
  page.entries.map(it => "{it.letter?.name else ""}: {it.progress.stage.label()}")
}

fn Model.labels(self, numbers: [Int]) -> List<Text> {
  numbers[..min(numbers.size, 50)].map(i => "Visitor {i}: {@asked[i].label}")
}

fn Asked.is_open(self) -> Bool { not @label.starts_with("Closed") }

fn Model.relabel(edit self, i: Int, label: Str, reserved: List<Int> = []) {
  @asked[i] = Asked { about: @asked[i].about, label, reserved }
}

fn Model.latest(self, back: Int) -> Int { @asked.size - 1 - back }

fn Model.pair(self, n: Int) -> List<Int> { [n, @pets[n].partner] }

fn Model.reserver(self, n: Int) -> Int? { @asked.find_where(it => it.reserved.has(n)) }

fn Model.is_free(self, n: Int) -> Bool { not @pets[n].is_gone and @reserver(n) is none }

fn Model.is_shown(self, n: Int) -> Bool {
  @pair(n).all(it => @pets[it].hold is none and not @pets[it].is_gone)
}

fn Model.is_on_record(self, i: Int, n: Int) -> Bool { @pair(n).any(it => @asked[i].about.has(it)) }

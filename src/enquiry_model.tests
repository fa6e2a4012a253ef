// Plays generated steps with three animals, and compares the server with a plain model of the
// rules for enquiries, repeats and reservations.
import calls
import random
import time { Date }
import server/scenarios { anonymous, wait }
import ../share/enquiry { Letter }
import ../share/status { Departure, HoldReason }
import ./asking
import ./care
import ./chores
import ./inbox
import ./main { play }
import ./team { Team }

type Number = Int where 0 <= it < 3

// Whose address and whose number an enquiry gives. 0 is none, and an enquiry that has neither is
// still taken, with words in place of a number.
data Sender { address: Number, number: Number }

// Enquiries are counted back from the latest, so that most steps find an open one.
type Step =
  | ask(Number, Sender)
  | enter(Number, Sender)
  | contact(Number)
  | close(Number)
  | reserve(Number, Number)
  | cancel(Number)
  | hold(Number)
  | end_hold(Number)
  | bond(Number, Number)
  | part(Number)
  | depart(Number, Departure)
  | take_back(Number)

type Steps = List<Step> where it.size <= 25

// `partner` is its own number, if it's single.
data Pet { id: Text, partner: Int, hold: HoldReason? = none, is_gone: Bool = false }

// Only the enquiry knows of a reservation here.
data Asked {
  about: List<Int>,
  sender: Sender,
  day: Date,
  label: Text = "New",
  reserved: List<Int> = [],
}

data Model { pets: List<Pet>, asked: List<Asked> = [] }

test "whatever happens, in any order, enquiries and reservations follow their rules" (steps: Steps)
    with scenarios {
  set_time_limit(5m)
  compare(steps)
}

test "they also follow them through a run of 600 steps" with scenarios {
  set_time_limit(5m)
  var rng = random.new(1), numbers = random.new(2)
  compare(List.filled_by(600, _ => {
    (n, m) = (Number.of(rng.below(3)) else never, Number.of(rng.below(3)) else never)
    sender = Sender { address: m, number: Number.of(numbers.below(3)) else never }
    choices: List<Step> = [
      :ask(n, sender),
      :enter(n, sender),
      :contact(m),
      :close(m),
      :reserve(n, m),
      :reserve(n, 0),
      :cancel(m),
      :hold(n),
      :end_hold(n),
      :end_hold(m),
      :bond(n, m),
      :part(n),
      :depart(n, Departure.all[m % 2]),
      :take_back(n),
      :take_back(m),
    ]

    choices[rng.below(choices.size)]
  }))
}

fn compare(steps: [Step]) {
  play(() => {
    team = Team()
    var model = Model { pets: List.filled_by(3, n => Pet { id: team.publish("Pet"), partner: n }) }
    sender = Sender { address: 1, number: 1 }
    first: List<Step> = [:ask(0, sender), :ask(1, sender), :ask(0, sender)]
    for step in first + steps {
      is_refused = send(team, model, step) fails e and e.kind is :invalid | :not_found
      expect is_refused != model.allows(step)
      if not is_refused { model.apply(step) }
      expect_same(team, model)
      if step is :ask(_, _) | :enter(_, _) { wait(7h) }  // so that the firsts' dates differ
    }
  })
}

fn send(team: Team, model: Model, step: Step) {
  (ids, next) = (model.pets.map(pet => copy pet.id), model.asked.size)
  match step {
    :ask(n, sender) => {
      told = anonymous().send(Server.asking.send(ids[n], letter(next, sender)))
      expect told is none
    }
    :enter(n, sender) => {
      told = team.staff.send(Server.asking.enter(ids[n], letter(next, sender)))
      expect told == model.first_day(next, model.pair(n), sender)
    }
    :contact(back) => team.contact("{model.latest(back)}")
    :close(back) => team.close("{model.latest(back)}")
    :reserve(n, back) => team.reserve(ids[n], "{model.latest(back)}")
    :cancel(back) => team.cancel("{model.latest(back)}")
    :hold(n) => team.hold(ids[n])
    :end_hold(n) => team.end_hold(ids[n])
    :bond(n, m) => team.bond(ids[n], ids[m])
    :part(n) => team.part(ids[n])
    :depart(n, how) => team.staff.send(Server.care.depart(team.seen(ids[n]), how, ""))
    :take_back(n) => team.take_back(ids[n])
  }
}

// The same address or number is written in different ways from one enquiry to the next.
fn letter(i: Int, sender: Sender) -> Letter {
  (a, n) = (sender.address, sender.number)
  addresses: List<Text> = ["p{a}@example.org", " P{a}@Example.ORG ", "p{a}@EXAMPLE.org  "]
  numbers: List<Text> = ["555010{n}", "(555) 010-{n}"]
  Letter {
    name: "Visitor {i}",
    email: if a == 0 { " ".repeat(i % 2) } else { copy addresses[i % 3] },
    phone: if n == 0 { "at the desk" } else { copy numbers[i % 2] },
  }
}

fn Model.allows(self, step: Step) -> Bool {
  match step {
    :ask(n, _) => @is_shown(n)
    :enter(n, _) | :hold(n) | :depart(n, _) => not @pets[n].is_gone
    :contact(back) => @asked[@latest(back)].label == "New"
    :close(back) => @asked[@latest(back)].is_open()
    :reserve(n, back) => @is_free(n)
      and @is_on_record(@latest(back), n)
      and @asked[@latest(back)].label is "New" | "Contacted"
    :cancel(back) => @asked[@latest(back)].label == "Reserved"
    :end_hold(n) => @pets[n].hold is not none and @is_free(n)
    :bond(n, m) => n != m and [n, m].all(it => @is_free(it) and @pets[it].partner == it)
    :part(n) => @pets[n].partner != n and @reserver(n) is none
    :take_back(n) => @pets[n].is_gone
  }
}

fn Model.apply(edit self, step: Step) {
  match step {
    :ask(n, sender) | :enter(n, sender) => {
      @asked.push(Asked { about: @pair(n), sender, day: time.date(Clock.now()) })
    }
    :contact(back) | :cancel(back) => @relabel(@latest(back), "Contacted")
    :close(back) => @relabel(@latest(back), "Closed: Withdrew")
    :reserve(n, back) => {
      @relabel(@latest(back), "Reserved", reserved: @pair(n))
      for it in @pair(n) { @pets[it].hold = @pets[it].hold else :adoption }
    }
    :hold(n) => @pets[n].hold = :medical
    :end_hold(n) => @pets[n].hold = none
    :bond(n, m) => (@pets[n].partner, @pets[m].partner) = (m, n)
    :part(n) => {
      for it in @pair(n) { @pets[it].partner = it }
    }
    :depart(n, how) => {
      if @reserver(n) is some(i) {
        @relabel(i, if how is :adopted { "Closed: Adopted" } else { "Contacted" })
      }

      for it in @pair(n) { (@pets[it].is_gone, @pets[it].hold) = (true, none) }
    }
    :take_back(n) => {
      for it in @pair(n) { (@pets[it].is_gone, @pets[it].hold) = (false, :returned) }
    }
  }
}

fn expect_same(team: Team, model: Model) {
  numbers = List.filled_by(model.asked.size, i => i)
  (open, closed) = (
    numbers.filter(i => model.asked[i].is_open()),
    numbers.filter(i => not model.asked[i].is_open()),
  )
  expect labels(team.staff.send(Server.inbox.list(true, 1))) == model.labels(open)
  expect labels(team.staff.send(Server.inbox.list(false, 1))) == model.labels(closed.reversed())

  due = open.filter(
    i => model.asked[i].label == "New" or model.asked[i].about.all(n => model.pets[n].is_gone)
  )
  expect team.staff.send(Server.chores.list()).enquiries.map(it => copy it.sender)
    == due.map(i => "Visitor {i}")

  for n, pet in model.pets {
    record = team.record(pet.id)
    hold = if record.situation.status is :on_hold(it) { some(it.reason) } else { none }
    expect hold == pet.hold and record.reserved_for == model.reserver(n).map(i => "Visitor {i}")
    expect (record.standing is :available) == model.is_shown(n)
    expect labels(team.staff.send(Server.inbox.on_record(pet.id, 1)))
      == model.labels((open + closed.reversed()).filter(i => model.is_on_record(i, n)))
  }
}

fn labels(page: inbox.Page) -> List<(Text, Date?)> {
  page.entries.map(
    it => ("{it.letter?.name else ""}: {it.progress.stage.label()}", it.asked_before)
  )
}

fn Model.labels(self, numbers: [Int]) -> List<(Text, Date?)> {
  numbers[..min(numbers.size, 50)].map(i => {
    asked = @asked[i]
    mark = if asked.is_open() { @first_day(i, asked.about, asked.sender) } else { none }
    ("Visitor {i}: {asked.label}", mark)
  })
}

fn Model.first_day(self, i: Int, about: [Int], sender: Sender) -> Date? {
  @asked[..i].first_where(older => {
    older.is_open()
      and older.about.any(n => about.has(n))
      and ((sender.address != 0 and sender.address == older.sender.address)
        or (sender.number != 0 and sender.number == older.sender.number))
  })?.day
}

fn Asked.is_open(self) -> Bool { not @label.starts_with("Closed") }

fn Model.relabel(edit self, i: Int, label: Str, reserved: List<Int> = []) {
  @asked[i] = Asked { ..@asked[i], label, reserved }
}

fn Model.latest(self, back: Int) -> Int { @asked.size - 1 - back }

fn Model.pair(self, n: Int) -> List<Int> { [n, @pets[n].partner] }

fn Model.reserver(self, n: Int) -> Int? { @asked.find_where(it => it.reserved.has(n)) }

fn Model.is_free(self, n: Int) -> Bool { not @pets[n].is_gone and @reserver(n) is none }

fn Model.is_shown(self, n: Int) -> Bool {
  @pair(n).all(it => @pets[it].hold is none and not @pets[it].is_gone)
}

fn Model.is_on_record(self, i: Int, n: Int) -> Bool { @pair(n).any(it => @asked[i].about.has(it)) }

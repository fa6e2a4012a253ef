// Proves that visitors can't tell two shelters apart by anything that's kept from them: a draft, a
// hidden animal, the reason for a hold, the history, a note, a name or an enquiry. Also proves that
// sending an enquiry gives away neither a hidden animal nor, to anyone but staff, who has asked
// before. Nothing calls this code.
part of gallery

import calls
import server/backend { Tx }
import ../share/enquiry { Letter }
import ./asking
import ./roles { Role }

// The two have the same settings, the same available animals with the same released profiles and
// partners, and the same turns. All else may differ.
spec fn look_alike(a: State, b: State) -> Bool {
  identical(a.shelter, b.shelter)
    and (every day: Date {
      identical(a.lists.row(day)?.featured, b.lists.row(day)?.featured)
    })
    and every id: Text {
      listings.is_available(a, id) == listings.is_available(b, id)
        and if listings.is_available(a, id) {
          identical(a.animals.row(id)?.released, b.animals.row(id)?.released)
            and a.animals.row(id)?.partner_id == b.animals.row(id)?.partner_id
            and a.tally(id) == b.tally(id)
        }
    }
}

pub fn browsing_keeps_secrets(a: State, b: State, user: User?, now: Now) -> ProofOnly<Bool>
    fails nothing {
  claim result

  (first, second) = (outcome(() => browse(user, a, now)), outcome(() => browse(user, b, now)))
  prove a.today(now) == b.today(now) or not look_alike(a, b)
  proof if look_alike(a, b) and first is :replied(x) and second is :replied(y) {
    pages_agree(a, b, x, y, a.today(now))
  }

  proof_only(if look_alike(a, b) { identical(first, second) })
}

pub fn one_page_keeps_secrets(
  a: State,
  b: State,
  user: User?,
  now: Now,
  id: Text,
) -> ProofOnly<Bool> fails nothing {
  claim result

  (first, second) = (outcome(() => one(user, a, now, id)), outcome(() => one(user, b, now, id)))
  proof_only(if look_alike(a, b) { identical(first, second) })
}

// An enquiry about a hidden animal always gets one reply, as does one about an unknown id.
pub fn asking_keeps_secrets(
  edit db: State,
  user: User?,
  edit tx: Tx,
  id: Text,
  letter: Letter,
) -> ProofOnly<Bool> fails nothing {
  claim result

  spec is_hidden = not listings.is_available(db, id)
  usual = calls.not_found("This animal isn't listed right now.")
  reply = outcome(() => asking.send(user, edit db, edit tx, id, letter))
  proof_only(
    if is_hidden {
      reply is :refused(calls.CallError(refusal)) and identical(refusal, usual)
    }
  )
}

// Nobody but staff can learn who has asked, by asking in their name. The two shelters have had as
// many enquiries today, but those may be from anyone, and about any animal.
pub fn asking_again_keeps_secrets(
  edit a: State,
  edit b: State,
  user: User?,
  edit tx_a: Tx,
  edit tx_b: Tx,
  id: Text,
  letter: Letter,
) -> ProofOnly<Bool> fails nothing {
  claim result

  (today_a, today_b) = (a.today(tx_a.now), b.today(tx_b.now))
  (sent_a, sent_b) = (a.enquiries_sent_on(today_a), b.enquiries_sent_on(today_b))
  spec is_outsider = user is not some(member) or member.role < Role.staff.rank()
  spec are_alike = look_alike(a, b) and sent_a == sent_b
  first = outcome(() => asking.send(user, edit a, edit tx_a, id, letter))
  second = outcome(() => asking.send(user, edit b, edit tx_b, id, letter))
  prove if is_outsider and first is :replied(day) { day is none }
  prove if is_outsider and second is :replied(day) { day is none }
  proof_only(if is_outsider and are_alike { identical(first, second) })
}

// A refusal is compared too, since it could give a secret away.
type Outcome<T, E> = replied(T) | refused(E)

fn outcome<T, E>(f: fn() -> T fails E) -> Outcome<T, E> {
  :replied(f() catch failure { return :refused(failure) })
}

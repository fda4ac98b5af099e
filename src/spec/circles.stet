// Why the few walks that `Ownership.new` makes find every circle of owners, on any day. Only proofs
// use this.
import time { Date }
import ../ids { CompanyId }
import ../ownership { OwnershipChange }
import ./register { Register, Steps }

pub proof fn steps_add_up(
  register: Register,
  company: CompanyId,
  date: Date,
  first: Int,
  more: Int,
) {
  require first >= 0, more >= 0
  claim register.above(company, date, first + more)
    == if register.above(company, date, first) is some(middle) {
      register.above(middle, date, more)
    } else {
      none
    }

  if first > 0 and register.owner_on(company, date) is some(owner) {
    steps_add_up(register, owner, date, first - 1, more)
  }
}

proof fn is_circle_of(register: Register, company: CompanyId, date: Date, steps: Steps) {
  claim if steps.count > 0 and register.above(company, date, steps.count) == company {
    register.owns_itself(company, date)
  }
}

// A walk that hasn't come back after as many steps as there are companies never will.
pub proof fn circles_are_short(
  register: Register,
  ids: [CompanyId],
  company: CompanyId,
  date: Date,
  length: Int,
) {
  require every each: CompanyId { register.owner_on(each, date) is none or ids.has(each) }
  require every steps in 1..=ids.size { register.above(company, date, steps) != company }
  decreases length
  claim every steps in 1..=length { register.above(company, date, steps) != company }

  if length <= ids.size { return }
  circles_are_short(register, ids, company, date, length - 1)
  if register.above(company, date, length) != company { return }

  prove every at in 0..length {
    register.above(company, date, at) is some(member) and ids.has(member)
  } by {
    steps_add_up(register, company, date, at, length - at)
  }

  // A walk that passed one company twice would have had a shorter way back.
  prove every late in 0..length {
    every early in 0..late {
      register.above(company, date, early) != register.above(company, date, late)
    }
  } by {
    steps_add_up(register, company, date, late, length - late)
    steps_add_up(register, company, date, early, length - late)
  }

  pigeonhole(range_list(0, length), at => register.above(company, date, at) else company, ids)
}

// A walk that passes one company twice, at steps `early` and `late`, meets no new ones after that.
pub proof fn rounds_repeat(
  register: Register,
  company: CompanyId,
  date: Date,
  early: Int,
  late: Int,
  length: Int,
) {
  require 0 < early < late
  require register.above(company, date, early) == register.above(company, date, late)
  require every steps in 1..=late { register.above(company, date, steps) != company }
  decreases length
  claim if length > 0 { register.above(company, date, length) != company }

  if length <= late { return }
  steps_add_up(register, company, date, late, length - late)
  steps_add_up(register, company, date, early, length - late)
  rounds_repeat(register, company, date, early, late, early + length - late)
}

// A circle was either there from the start, or was closed by the latest change to a member.
pub proof fn circles_have_a_start(
  register: Register,
  start: Date,
  company: CompanyId,
  date: Date,
  length: Int,
) {
  require every each: CompanyId { not register.opening().owns_itself(each, start) }
  require every change in register.changes { not register.owns_itself(change.company, change.date) }
  require length > 0
  claim register.above(company, date, length) != company

  if register.above(company, date, length) != company { return }
  moves = register.changes.filter(change => {
    change.date <= date
      and any at in 0..length { register.above(company, date, at) == change.company }
  })

  if moves.size == 0 {
    same_walk(register, date, register.opening(), start, company, length)
    return
  }

  latest = latest_of(moves)
  prove every at in 0..length {
    if register.above(company, date, at) is some(member) {
      register.owner_on(member, date) == register.owner_on(member, latest.date)
    }
  } by {
    if register.above(company, date, at) is some(member) {
      owner_stays(register, member, latest.date, date)
    }
  }

  same_walk(register, date, register, latest.date, company, length)
  prove every at in 0..length { register.above(company, date, at) != latest.company } by {
    steps_add_up(register, company, latest.date, at, length)
    steps_add_up(register, company, latest.date, length, at)
    is_circle_of(register, latest.company, latest.date, Steps { count: length })
  }
}

spec fn latest_of(changes: [OwnershipChange]) -> OwnershipChange {
  require changes.size > 0
  claim changes.has(result) and every change in changes { change.date <= result.date }

  if changes.size == 1 { return changes[0] }
  other = latest_of(changes[1..])
  if changes[0].date > other.date { changes[0] } else { other }
}

proof fn owner_stays(register: Register, company: CompanyId, from: Date, to: Date) {
  require from <= to
  require every change in register.changes {
    change.company != company or not from < change.date <= to
  }

  claim register.owner_on(company, from) == register.owner_on(company, to)
}

proof fn same_walk(
  a: Register,
  a_date: Date,
  b: Register,
  b_date: Date,
  company: CompanyId,
  length: Int,
) {
  require every at in 0..length {
    if a.above(company, a_date, at) is some(member) {
      a.owner_on(member, a_date) == b.owner_on(member, b_date)
    }
  }

  claim every at in 0..=length { a.above(company, a_date, at) == b.above(company, b_date, at) }

  if length > 0 {
    same_walk(a, a_date, b, b_date, company, length - 1)
    steps_add_up(a, company, a_date, length - 1, 1)
    steps_add_up(b, company, b_date, length - 1, 1)
  }
}

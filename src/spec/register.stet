// What the records say about who owns whom, read with no index.
import time { Date }
import ../ids { CompanyId }
import ../ownership { Company, OwnershipChange, earliest }
import ../refusal { Refusal, has_two }

pub spec data Register { companies: List<Company>, changes: List<OwnershipChange> }

pub spec fn Register.has(self, company: CompanyId) -> Bool {
  any each in @companies { each.id == company }
}

pub spec fn Register.knows(self, owner: CompanyId?) -> Bool {
  known = owner else return true
  @has(known)
}

// The latest change up to `date` decides, and without one the company has its first owner.
pub spec fn Register.owner_on(self, company: CompanyId, date: Date) -> CompanyId? {
  latest = @changes.find_where(change => change.company == company and @holds_on(change, date))
  if latest is some(at) { return @changes[at].owner }
  @companies[try @companies.find_where(each => each.id == company)].owner
}

spec fn Register.holds_on(self, change: OwnershipChange, date: Date) -> Bool {
  change.date <= date and every other in @changes {
    other.company != change.company or other.date <= change.date or other.date > date
  }
}

// The company that's `steps` owners above `company`, or none if the chain of owners is shorter.
pub spec fn Register.above(self, company: CompanyId, date: Date, steps: Int) -> CompanyId? {
  if steps <= 0 { return company }
  @above(try @owner_on(company, date), date, steps - 1)
}

pub spec data Steps { count: Int }

// A company is in the group if it's a customer, or if one is above it, however far.
pub spec fn Register.is_in_group(
  self,
  company: CompanyId,
  customers: [CompanyId],
  date: Date,
) -> Bool {
  any steps: Steps {
    @above(company, date, steps.count) is some(top) and customers.has(top)
  }
}

pub spec fn Register.owns_itself(self, company: CompanyId, date: Date) -> Bool {
  any steps: Steps {
    steps.count > 0 and @above(company, date, steps.count) == company
  }
}

// How things stood before any change of ownership, on whatever date it's asked about.
pub spec fn Register.opening(self) -> Register { Register { ..self, changes: [] } }

// Whether `refusal` is true of a company or a change of ownership.
pub spec fn Register.has_fault(self, refusal: Refusal) -> Bool {
  id = CompanyId(refusal.id)
  match (refusal.kind, refusal.reason) {
    (:company, :listed_twice) => has_two(@companies, each => each.id == id)
    (:company, :unknown(:company, name)) => not @has(CompanyId(name))
      and any each in @companies { each.id == id and each.owner == CompanyId(name) }
    (:company, :owns_itself) => @opening().owns_itself(id, earliest)
      or any date: Date { @owns_itself(id, date) }
    (:ownership_change, :unknown(:company, name)) => not @has(CompanyId(name))
      and any each in @changes {
        each.company == id and (name == refusal.id or each.owner == CompanyId(name))
      }
    (:ownership_change, :same_day(date)) =>
      has_two(@changes, each => each.company == id and each.date == date)
    else => false
  }
}

pub proof fn joins_group(
  register: Register,
  company: CompanyId,
  customers: [CompanyId],
  date: Date,
) {
  claim if customers.has(company) { register.is_in_group(company, customers, date) } by {
    is_member_at(register, company, customers, date, Steps { count: 0 })
  }

  claim if register.owner_on(company, date) is some(owner)
      and register.is_in_group(owner, customers, date) {
    register.is_in_group(company, customers, date)
  }

  prove every steps: Steps {
    if register.owner_on(company, date) is some(owner)
        and register.above(owner, date, steps.count) is some(top)
        and customers.has(top) {
      register.is_in_group(company, customers, date)
    }
  } by {
    is_member_at(register, company, customers, date, Steps { count: max(steps.count, 0) + 1 })
  }
}

proof fn is_member_at(
  register: Register,
  company: CompanyId,
  customers: [CompanyId],
  date: Date,
  steps: Steps,
) {
  claim if register.above(company, date, steps.count) is some(top) and customers.has(top) {
    register.is_in_group(company, customers, date)
  }
}

// A group that has all that its members own directly has all that they own through others.
pub proof fn reaches_down(
  register: Register,
  is_member: fn(CompanyId) -> Bool,
  company: CompanyId,
  date: Date,
  steps: Int,
) {
  require every each: CompanyId {
    if register.owner_on(each, date) is some(owner) and is_member(owner) { is_member(each) }
  }

  claim if register.above(company, date, steps) is some(top) and is_member(top) {
    is_member(company)
  }

  if steps > 0 and register.owner_on(company, date) is some(owner) {
    reaches_down(register, is_member, owner, date, steps - 1)
  }
}

// Without the changes that are dated after `day`.
pub spec fn Register.until(self, day: Date) -> Register {
  Register { ..self, changes: @changes.filter(change => change.date <= day) }
}

// Without the later changes, a group stays as it is on `day`.
pub proof fn group_is_kept(register: Register, day: Date, customers: [CompanyId], date: Date) {
  require day <= date, register.changes.all_distinct(each => (each.company, each.date))
  claim every company: CompanyId {
    register.until(day).is_in_group(company, customers, date)
      == register.is_in_group(company, customers, day)
  }

  prove every company: CompanyId {
    every steps: Steps {
      register.until(day).above(company, date, steps.count)
        == register.above(company, day, steps.count)
    }
  } by {
    owners_are_kept(register, day, company, date, steps.count)
  }
}

proof fn owners_are_kept(
  register: Register,
  day: Date,
  company: CompanyId,
  date: Date,
  steps: Int,
) {
  require day <= date, register.changes.all_distinct(each => (each.company, each.date))
  claim register.until(day).above(company, date, steps) == register.above(company, day, steps)

  owner_is_kept(register, day, company, date)
  if steps > 0 and register.owner_on(company, day) is some(owner) {
    owners_are_kept(register, day, owner, date, steps - 1)
  }
}

proof fn owner_is_kept(register: Register, day: Date, company: CompanyId, date: Date) {
  require day <= date, register.changes.all_distinct(each => (each.company, each.date))
  claim register.until(day).owner_on(company, date) == register.owner_on(company, day)

  earlier = register.until(day)
  prove every change in earlier.changes {
    earlier.holds_on(change, date) == register.holds_on(change, day)
  }
}

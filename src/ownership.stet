// Who owns whom, day by day, and the customer groups that follow from it.
import time { Date }
import ./calendar { Span }
import ./history { Change, History }
import ./ids { CompanyId }
import ./refusal { Kind, Refusal }
import ./spec/circles { circles_are_short, circles_have_a_start, rounds_repeat, steps_add_up }
import ./spec/register { Register, Steps, joins_group, reaches_down }

// `owner` is the one that the company had before any change of ownership.
pub data Company { id: CompanyId, owner: CompanyId? = none }

// A merger, a takeover or a sale. `date` is the first day under the new owner, and with no owner
// the company stands alone from then on.
pub data OwnershipChange { company: CompanyId, owner: CompanyId?, date: Date }

// Some days that a company spends in a group.
pub data Stay { company: CompanyId, span: Span }

pub spec fn is_staying(stays: [Stay], company: CompanyId, date: Date) -> Bool {
  any stay in stays { stay.company == company and stay.span.has(date) }
}

pub type Ownership {
  pub readonly register: ProofOnly<Register> = proof_only(Register { companies: [], changes: [] }),
  owners: Map<CompanyId, History<CompanyId?>> = Map(),

  // What each company has owned at any time, so that a group is found without a search of them all.
  ever_owned: Map<CompanyId, Set<CompanyId>> = Map(),
}
  claim every company: CompanyId { @owners.has(company) == @register.has(company) }
  claim @register.companies.all_distinct(each => each.id)
  claim @register.changes.all_distinct(each => (each.company, each.date))
  claim every each in @register.companies {
    @owners.get(each.id) is some(history) and history.opening == each.owner
  }
  claim every change in @register.changes {
    @owners.get(change.company) is some(history)
      and history.changes.has(Change { date: change.date, value: change.owner })
  }
  claim every company, history in @owners {
    every change in history.changes {
      @register.changes.has(OwnershipChange { company, owner: change.value, date: change.date })
    }
  }
  claim every each in @register.companies { is_indexed(@ever_owned, each.id, each.owner) }
  claim every change in @register.changes { is_indexed(@ever_owned, change.company, change.owner) }

spec fn is_indexed(
  ever_owned: Map<CompanyId, Set<CompanyId>>,
  company: CompanyId,
  owner: CompanyId?,
) -> Bool {
  known = owner else return true
  ever_owned.get(known) is some(owned) and owned.has(company)
}

pub const earliest = Date { year: 0, month: 1, day: 1 }

pub fn Ownership.new(companies: [Company], changes: [OwnershipChange]) -> Ownership {
  spec register = Register { companies, changes }
  claim if succeeds { result.register == register }
  claim if fails Refusal(refusal) { register.has_fault(refusal) }
  claim if succeeds {
    every refusal: Refusal { not register.has_fault(refusal) }
  }

  var ownership = Ownership {}
  for company in companies { ownership.add(company) }
  for company in companies { ownership.check_owner(:company, company.id, company.owner) }
  prove every each in companies { register.knows(each.owner) }
  for company in companies { ownership.refuse_circle(company.id, earliest) }
  prove every company: CompanyId { not register.opening().owns_itself(company, earliest) }

  // Circles are looked for last, as a reverse takeover is two changes that only work together.
  for done, change in changes {
    invariant ownership.register == Register { companies, changes: changes[..done] }
    invariant every each in changes[..done] { register.knows(each.owner) }

    ownership.record(change)
  }

  for change in changes { ownership.refuse_circle(change.company, change.date) }

  prove every company: CompanyId {
    every date: Date {
      every steps: Steps {
        if steps.count > 0 { register.above(company, date, steps.count) != company }
      }
    }
  } by {
    circles_have_a_start(register, earliest, company, date, steps.count)
  }

  ownership
}

pub fn Ownership.has(self, company: CompanyId) -> Bool { @owners.has(company) }

// Returns `customers`, and every company that they own on `date`, directly or through others.
pub fn Ownership.group_on(self, customers: [CompanyId], date: Date) -> Set<CompanyId> {
  claim every company: CompanyId {
    result.has(company) == @register.is_in_group(company, customers, date)
  }

  var group = Set.of(customers), unvisited = group.keys()
  prove every customer in customers { @register.is_in_group(customer, customers, date) } by {
    joins_group(@register, customer, customers, date)
  }

  while unvisited.pop() is some(owner) {
    invariant every customer in customers { group.has(customer) }
    invariant every each in unvisited { group.has(each) }
    invariant every member in group { @register.is_in_group(member, customers, date) }
    invariant every company: CompanyId {
      if @register.owner_on(company, date) is some(above) and group.has(above) {
        group.has(company) or unvisited.has(above)
      }
    }

    prove every company: CompanyId {
      if @register.owner_on(company, date) == owner { is_indexed(@ever_owned, company, owner) }
    }

    owned = @ever_owned.get(owner) else continue
    for company in owned {
      invariant every customer in customers { group.has(customer) }
      invariant group.has(owner) and every each in unvisited { group.has(each) }
      invariant every member in group { @register.is_in_group(member, customers, date) }
      invariant every other: CompanyId {
        if @register.owner_on(other, date) is some(above) and group.has(above) {
          group.has(other) or unvisited.has(above) or (above == owner and _rest.has(other))
        }
      }

      proof joins_group(@register, company, customers, date)
      if @owner_on(company, date) == owner and group.add(company) { unvisited.push(company) }
    }
  }

  prove every company: CompanyId {
    every steps: Steps {
      if @register.above(company, date, steps.count) is some(top) and group.has(top) {
        group.has(company)
      }
    }
  } by {
    reaches_down(@register, each => group.has(each), company, date, steps.count)
  }

  group
}

// Returns when, within `span`, each company is one of `customers` or is owned by one. A stay is
// handed down from an owner to what it owns, so the work doesn't grow with the number of days.
pub fn Ownership.stays_in(self, customers: [CompanyId], span: Span) -> List<Stay> {
  claim every company: CompanyId {
    every date: Date {
      is_staying(result, company, date)
        == (span.has(date) and @register.is_in_group(company, customers, date))
    }
  }

  named = Set.of(customers)
  var stays = named.keys().map(company => Stay { company, span }), done = 0

  while done < stays.size {
    invariant every customer in customers {
      every date: Date { is_staying(stays, customer, date) == span.has(date) }
    }

    invariant every company: CompanyId {
      every date: Date {
        if is_staying(stays, company, date) {
          span.has(date) and @register.is_in_group(company, customers, date)
        }
      }
    }

    invariant every owner in stays[..done] { @hands_down(owner, stays) }

    prove every company: CompanyId {
      every date: Date {
        if stays[done].span.has(date) and @register.owner_on(company, date) == stays[done].company {
          @register.is_in_group(company, customers, date)
        }
      }
    } by {
      joins_group(@register, company, customers, date)
    }

    found = @stays_under(stays[done]).filter(stay => not named.has(stay.company))
    prove every company: CompanyId {
      every date: Date {
        is_staying(found, company, date)
          == (not customers.has(company)
            and stays[done].span.has(date)
            and @register.owner_on(company, date) == stays[done].company)
      }
    }

    spec before = stays
    stays += found
    prove every company: CompanyId {
      every date: Date {
        is_staying(stays, company, date)
          == (is_staying(before, company, date) or is_staying(found, company, date))
      }
    }

    prove @hands_down(before[done], stays)
    done += 1
  }

  prove every company: CompanyId {
    every date: Date {
      every steps: Steps {
        if @register.above(company, date, steps.count) is some(top)
            and is_staying(stays, top, date) {
          is_staying(stays, company, date)
        }
      }
    }
  } by {
    reaches_down(@register, each => is_staying(stays, each, date), company, date, steps.count)
  }

  stays
}

// All that's owned directly during the stay of `owner` is staying too.
spec fn Ownership.hands_down(self, owner: Stay, stays: [Stay]) -> Bool {
  every company: CompanyId {
    every date: Date {
      if owner.span.has(date) and @register.owner_on(company, date) == owner.company {
        is_staying(stays, company, date)
      }
    }
  }
}

// Returns when, during the stay of `owner`, it owns each company directly.
fn Ownership.stays_under(self, owner: Stay) -> List<Stay> {
  claim every company: CompanyId {
    every date: Date {
      is_staying(result, company, date)
        == (owner.span.has(date) and @register.owner_on(company, date) == owner.company)
    }
  }

  owned = @ever_owned.get(owner.company) else return []
  var stays = List<Stay>()
  for company in owned {
    invariant every other: CompanyId {
      every date: Date {
        is_staying(stays, other, date)
          == (owner.span.has(date)
            and @register.owner_on(other, date) == owner.company
            and not _rest.has(other))
      }
    }

    history = @owners[company]
    prove every date: Date {
      @register.owner_on(company, date) == @owner_on(company, date)
    }

    prove every date: Date { @register.owner_on(company, date) == history.on(date) }
    stays += history.spans_as(owner.company, owner.span).map(span => Stay { company, span })
  }

  stays
}

fn Ownership.owner_on(self, company: CompanyId, date: Date) -> read CompanyId? {
  claim result == @register.owner_on(company, date)

  // Of two changes that could both be the latest, the claim and the code might each find another.
  prove every a in @register.changes {
    every b in @register.changes {
      a.company != b.company or a.date != b.date or a.owner == b.owner
    }
  }

  @owners[company].on(date)
}

fn Ownership.add(edit self, company: Company) {
  if @has(company.id) { fail Refusal(:company, Str(company.id), :listed_twice) }
  @owners[company.id] = History.new(company.owner)
  if company.owner is some(owner) { @ever_owned.get_or_insert(owner, Set()).add(company.id) }
  @register = proof_only(Register { ..@register, companies: @register.companies + [company] })
}

fn Ownership.record(edit self, change: OwnershipChange) {
  id = Str(change.company)
  edit history =
    @owners.get(change.company) else fail Refusal(:ownership_change, id, :unknown(:company, id))
  if not history.record(change.date, change.owner) {
    fail Refusal(:ownership_change, id, :same_day(change.date))
  }

  if change.owner is some(owner) { @ever_owned.get_or_insert(owner, Set()).add(change.company) }
  @register = proof_only(Register { ..@register, changes: @register.changes + [change] })
  @check_owner(:ownership_change, change.company, change.owner)
}

fn Ownership.check_owner(self, kind: Kind, company: CompanyId, owner: CompanyId?) {
  known = owner else return
  if not @has(known) {
    fail Refusal(kind, Str(company), :unknown(:company, Text(known)))
  }
}

// Fails if `company` is among its own owners. A circle further up is found from one of its members,
// so the walk stops once it's going round one. It knows that by meeting `marker` again, which is
// moved up each time the walk has doubled in length.
fn Ownership.refuse_circle(self, company: CompanyId, date: Date) {
  claim fails == @register.owns_itself(company, date)
  claim if fails Refusal(refusal) { refusal == Refusal(:company, Str(company), :owns_itself) }

  var above = company, marker = company, marked_at = 0
  for done in 0..@owners.size {
    invariant @register.above(company, date, done) == above
    invariant 0 <= marked_at <= done and @register.above(company, date, marked_at) == marker
    invariant every steps in 1..=done { @register.above(company, date, steps) != company }

    proof steps_add_up(@register, company, date, done, 1)
    prove every steps: Steps {
      if steps.count > done and @register.owner_on(above, date) is none {
        @register.above(company, date, steps.count) is none
      }
    } by {
      steps_add_up(@register, company, date, done, steps.count - done)
    }

    above = @owner_on(above, date) else return
    if above == company { fail Refusal(:company, Str(company), :owns_itself) }
    if above == marker {
      prove every steps: Steps {
        if steps.count > 0 { @register.above(company, date, steps.count) != company }
      } by {
        rounds_repeat(@register, company, date, marked_at, done + 1, steps.count)
      }

      return
    }

    if done >= 2 * marked_at {
      marker = above
      marked_at = done + 1
    }
  }

  prove every steps: Steps {
    if steps.count > 0 { @register.above(company, date, steps.count) != company }
  } by {
    circles_are_short(@register, @owners.keys(), company, date, steps.count)
  }
}

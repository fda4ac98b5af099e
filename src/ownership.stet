// Who owns whom, day by day, and the customer groups that follow from it.
import time { Date }
import ./history { History }
import ./ids { CompanyId }
import ./refusal { Refusal }

// `owner` is the one that the company had before any change of ownership.
pub data Company { id: CompanyId, owner: CompanyId? = none }

// A merger, a takeover or a sale. `date` is the first day under the new owner, and with no owner
// the company stands alone from then on.
pub data OwnershipChange { company: CompanyId, owner: CompanyId?, date: Date }

pub type Ownership {
  owners: Map<CompanyId, History<CompanyId?>> = Map(),

  // What each company has owned at any time, so that a group is found without a search of them all.
  ever_owned: Map<CompanyId, Set<CompanyId>> = Map(),
}

const earliest = Date { year: 0, month: 1, day: 1 }

pub fn Ownership.new(companies: [Company], changes: [OwnershipChange]) -> Ownership {
  var ownership = Ownership {}
  for company in companies {
    if ownership.has(company.id) { fail Refusal(:company, Str(company.id), :listed_twice) }
    ownership.owners[company.id] = History.new(company.owner)
  }

  for company in companies { ownership.link(company.id, company.owner) }
  for company in companies { ownership.refuse_circle(company.id, earliest) }

  // Circles are looked for last, as a reverse takeover is two changes that only work together.
  for change in changes { ownership.record(change) }
  for change in changes { ownership.refuse_circle(change.company, change.date) }

  ownership
}

pub fn Ownership.has(self, company: CompanyId) -> Bool { @owners.has(company) }

// Returns `customers`, and every company that they own on `date`, directly or through others.
pub fn Ownership.group_on(self, customers: [CompanyId], date: Date) -> Set<CompanyId> {
  var group = Set.of(customers), unvisited = group.keys()
  while unvisited.pop() is some(owner) {
    for company in @ever_owned.get(owner) else continue {
      if @owners[company].on(date) == owner and group.add(company) { unvisited.push(company) }
    }
  }

  group
}

fn Ownership.record(edit self, change: OwnershipChange) {
  id = Str(change.company)
  edit history =
    @owners.get(change.company) else fail Refusal(:ownership_change, id, :unknown(:company, id))
  if not history.record(change.date, change.owner) {
    fail Refusal(:ownership_change, id, :same_day(change.date))
  }

  @link(change.company, change.owner)
}

fn Ownership.link(edit self, company: CompanyId, owner: CompanyId?) {
  known = owner else return
  if not @has(known) {
    fail Refusal(:company, Str(company), :unknown(:company, Text(known)))
  }

  @ever_owned.get_or_insert(known, Set()).add(company)
}

// Fails if `company` is among its own owners. A circle further up is found from one of its members,
// so the walk only has to be long enough to pass every company.
fn Ownership.refuse_circle(self, company: CompanyId, date: Date) {
  var above = company
  for _ in 0..@owners.size {
    above = @owners[above].on(date) else return
    if above == company { fail Refusal(:company, Str(company), :owns_itself) }
  }
}

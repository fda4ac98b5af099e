// Which companies and which products an agreement counts. One scope serves both years.
import time { Date }
import ./agreement { Agreement }
import ./catalog { Catalog, Coverage }
import ./group { Group, group_for }
import ./ids { Category, CompanyId, ProductId }
import ./ownership { Ownership }
import ./replay { StepKind }
import ./spec/cover { Cover }
import ./spec/listing { Listing, category_is_kept }
import ./spec/members { Members }
import ./spec/register { group_is_kept }

pub type Scope {
  pub readonly agreement: read Agreement,
  pub readonly group: Group,
  pub readonly members: ProofOnly<Members>,  // The records that the group comes from.
  pub readonly last_day: Date,
  categories: Set<Category>?,

  // Only the first two steps of an explanation set this. Each product then keeps the category that
  // it has on the first day.
  is_before_reclassifications: Bool = false,
}
  claim @members.agreement == @agreement and @group.agrees_with(@members)
  claim @last_day == @agreement.last_day()
  claim every category: Category {
    @categories?.has(category) == @agreement.categories?.has(category)
  }

// The scope of a statement, which has all of the records.
pub fn Scope.new(agreement: Agreement, ownership: Ownership) -> Scope {
  from agreement
  claim result.members == Members { register: ownership.register, agreement }
  claim every listing: Listing { result.cover_in(listing) == Cover { listing, agreement } }

  Scope {
    agreement,
    group: group_for(agreement, ownership),
    members: proof_only(Members { register: ownership.register, agreement }),
    last_day: agreement.last_day(),
    categories: agreement.categories.map(listed => Set.of(listed)),
  }
}

// The scope of one step of an explanation, which may leave out changes after the first day.
pub fn Scope.at_step(step: StepKind, agreement: Agreement, ownership: Ownership) -> Scope {
  from agreement
  spec first = agreement.first_day()
  spec all = ownership.register
  spec register = if step.has_ownership { all } else { all.until(first) }
  claim result.members == Members { register, agreement }
  claim every listing: Listing {
    kept = if step.has_reclassifications { listing } else { listing.until(first) }
    result.cover_in(listing) == Cover { listing: kept, agreement }
  }

  prove every date: Date {
    every company: CompanyId {
      if first <= date {
        all.until(first).is_in_group(company, agreement.customers, date)
          == all.is_in_group(company, agreement.customers, first)
      }
    }
  } by {
    if first <= date { group_is_kept(all, first, agreement.customers, date) }
  }

  Scope {
    agreement,
    group: if step.has_ownership {
      group_for(agreement, ownership)
    } else {
      Group { companies: ownership.group_on(agreement.customers, agreement.first_day()) }
    },
    members: proof_only(Members { register, agreement }),
    last_day: agreement.last_day(),
    categories: agreement.categories.map(listed => Set.of(listed)),
    is_before_reclassifications: not step.has_reclassifications,
  }
}

// What's covered, going by those of the records in `listing` that count.
pub spec fn Scope.cover_in(self, listing: Listing) -> Cover {
  kept = if @is_before_reclassifications { listing.until(@agreement.first_day()) } else { listing }
  Cover { listing: kept, agreement: @agreement }
}

// The day whose categories apply on `day`.
pub fn Scope.classed_on(self, day: Date) -> Date {
  if @is_before_reclassifications { @agreement.first_day() } else { day }
}

pub fn Scope.category_on(self, catalog: Catalog, product: ProductId, day: Date) -> read Category? {
  from catalog, product
  claim if @agreement.first_day() <= day {
    result == @cover_in(catalog.listing).listing.category_on(product, day)
  }

  proof category_is_kept(catalog.listing, @agreement.first_day(), product, day)
  catalog.category_on(product, @classed_on(day))
}

pub fn Scope.covers(self, category: Category) -> Bool { @categories?.has(category) else true }

pub fn Scope.coverage_of(self, product: ProductId, catalog: Catalog) -> Coverage {
  claim @cover_in(catalog.listing).has_coverage(product, result)

  proof cover_is_in_listing(self, catalog.listing, @categories?.keys(), product)
  catalog.coverage(product, @categories, @agreement.first_day(), @classed_on(@last_day))
}

// The whole catalog says what a scope covers, if it's read up to the right day. `covered` is the
// agreement's categories, in any order.
pub proof fn cover_is_in_listing(
  scope: Scope,
  listing: Listing,
  covered: List<Category>?,
  product: ProductId,
) {
  spec cover = scope.cover_in(listing)
  spec first = scope.agreement.first_day()
  spec last = scope.classed_on(scope.last_day)

  require listing.changes.all_distinct(each => (each.product, each.date))
  require every category: Category {
    covered?.has(category) == scope.agreement.categories?.has(category)
  }

  claim cover.has_all_year(product) == listing.is_covered_throughout(product, covered, first, last)
  claim cover.has_some_day(product) == listing.is_covered_sometime(product, covered, first, last)

  prove every date: Date {
    if first <= date {
      cover.has_on(product, date) == listing.is_covered_on(product, covered, scope.classed_on(date))
    }
  } by {
    category_is_kept(listing, first, product, date)
  }
}

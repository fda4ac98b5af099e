// The trading records, checked against each other and indexed by company and by category.
import ./calendar { Year, matching_day }
import ./catalog { Catalog, Listing }
import ./ids { Category, CompanyId }
import ./index { Index }
import ./ownership { Ownership }
import ./refusal { Refusal }
import ./register { Register }
import ./sales { Purchase, Sale }

pub type Ledger {
  pub readonly ownership: Ownership,
  pub readonly catalog: Catalog,
  pub readonly sales: List<Sale>,
  by_company: Index<CompanyId>,
  by_category: Index<Category>,
}
  claim every at, sale in @sales { @by_company.has(sale.purchase.company, at) }
  claim is_filed_by_category(@by_category, @sales, @catalog.listing)

// A sale is in this year for one agreement and in last year for another, so it has two categories.
spec fn is_filed_by_category(index: Index<Category>, sales: [Sale], listing: Listing) -> Bool {
  every at, sale in sales {
    every year: Year {
      if category_in(year, sale.purchase, listing) is some(category) { index.has(category, at) }
    }
  }
}

// The category that a purchase has under an agreement for which it's in `year`.
spec fn category_in(year: Year, purchase: Purchase, listing: Listing) -> Category? {
  listing.category_on(purchase.product, try matching_day(year, purchase.date))
}

// Whether `refusal` is true of the company or the product that a purchase names.
pub spec fn has_wrong_name(
  purchase: Purchase,
  register: Register,
  listing: Listing,
  refusal: Refusal,
) -> Bool {
  refusal.kind is :purchase and refusal.id == purchase.id and match refusal.reason {
    :unknown(:company, name) =>
      name == Text(purchase.company) and not register.has(purchase.company)
    :unknown(:product, name) =>
      name == Text(purchase.product) and not listing.has_product(purchase.product)
    else => false
  }
}

pub fn Ledger.new(
  take ownership: Ownership,
  take catalog: Catalog,
  take sales: List<Sale>,
) -> Ledger {
  spec register = old ownership.register
  spec listing = old catalog.listing
  claim if succeeds { result.sales == old sales }
  claim if succeeds {
    result.ownership.register == register and result.catalog.listing == listing
  }

  claim if fails Refusal(refusal) {
    any sale in old sales { has_wrong_name(sale.purchase, register, listing, refusal) }
  }

  claim if succeeds {
    every sale in result.sales {
      register.has(sale.purchase.company) and listing.has_product(sale.purchase.product)
    }
  }

  for sale in sales {
    purchase = sale.purchase
    if not ownership.has(purchase.company) {
      fail Refusal(:purchase, purchase.id, :unknown(:company, Text(purchase.company)))
    }

    if not catalog.has_product(purchase.product) {
      fail Refusal(:purchase, purchase.id, :unknown(:product, Text(purchase.product)))
    }
  }

  var by_company = Index<CompanyId>.new()
  for at, sale in sales { by_company.add(sale.purchase.company, at) }
  by_category = file_by_category(sales, catalog)
  Ledger { ownership, catalog, sales, by_company, by_category }
}

fn file_by_category(sales: [Sale], catalog: Catalog) -> Index<Category> {
  claim is_filed_by_category(result, sales, catalog.listing)

  var index = Index<Category>.new()
  for at, sale in sales {
    for year in Year.all {
      day = matching_day(year, sale.purchase.date) else continue
      category = catalog.category_on(sale.purchase.product, day)
        else panic("a Ledger only has sales of known products")
      index.add(category, at)
    }
  }

  index
}

pub fn Ledger.count_sales(self, group: Set<CompanyId>) -> Int { @by_company.count(group.keys()) }

// Returns the positions of the sales that an agreement has to look at, once each. Those are the
// group's or the categories', whichever are fewer, so not all of them need qualify.
pub fn Ledger.candidates(self, group: Set<CompanyId>, categories: List<Category>?) -> List<Int> {
  claim result.all_distinct(at => at)
  claim every at, sale in @sales {
    every year: Year {
      if group.has(sale.purchase.company)
          and category_in(year, sale.purchase, @catalog.listing) is some(category)
          and (categories is none or (categories is some(listed) and listed.has(category))) {
        result.has(at)
      }
    }
  }

  companies = group.keys()
  if categories is some(listed) and @by_category.count(listed) < @by_company.count(companies) {
    return @by_category.find(listed)
  }

  @by_company.find(companies)
}

// The trading records, checked against each other and indexed by company and by product.
import time { Date }
import ./catalog { Catalog }
import ./ids { Category, CompanyId }
import ./index { Index }
import ./ownership { Ownership }
import ./product_index { ProductIndex }
import ./refusal { Refusal }
import ./sales { Purchase, Sale, net_of_returns }
import ./spec/faults { has_trading_fault }
import ./spec/listing { Listing }
import ./spec/register { Register }
import ./spec/views { is_ledger_of }
import ./true_up { Books }

pub type Ledger {
  pub readonly ownership: Ownership,
  pub readonly catalog: Catalog,
  pub readonly sales: List<Sale>,
  by_company: Index<CompanyId>,
  by_product: ProductIndex,
}
  claim every at, sale in @sales { @by_company.has(sale.purchase.company, at) }
  claim @by_product.is_of(@sales, @catalog.listing)

// Whether `refusal` is true of the company or the product that a purchase names.
pub spec fn has_wrong_name(
  purchase: Purchase,
  register: Register,
  listing: Listing,
  refusal: Refusal,
) -> Bool {
  refusal.kind is :purchase and refusal.id == purchase.id and match refusal.reason {
    :unknown(:company, name) =>
      name == Text(purchase.company) and not register.has(purchase.company)
    :unknown(:product, name) =>
      name == Text(purchase.product) and not listing.has_product(purchase.product)
    else => false
  }
}

pub fn Ledger.from_books(books: Books) -> Ledger {
  claim if succeeds { is_ledger_of(result, books) }
  claim if succeeds {
    every refusal: Refusal { not has_trading_fault(books, refusal) }
  }

  claim if fails Refusal(refusal) { has_trading_fault(books, refusal) }

  Ledger(
    Ownership(books.companies, books.ownership_changes),
    Catalog(books.categories, books.products, books.reclassifications),
    net_of_returns(books.purchases, books.returns),
  )
}

pub fn Ledger.new(
  take ownership: Ownership,
  take catalog: Catalog,
  take sales: List<Sale>,
) -> Ledger {
  spec register = old ownership.register
  spec listing = old catalog.listing
  claim if succeeds { result.sales == old sales }
  claim if succeeds {
    result.ownership.register == register and result.catalog.listing == listing
  }

  claim if fails Refusal(refusal) {
    any sale in old sales { has_wrong_name(sale.purchase, register, listing, refusal) }
  }

  claim if succeeds {
    every sale in result.sales {
      register.has(sale.purchase.company) and listing.has_product(sale.purchase.product)
    }
  }

  for sale in sales {
    purchase = sale.purchase
    if not ownership.has(purchase.company) {
      fail Refusal(:purchase, purchase.id, :unknown(:company, Text(purchase.company)))
    }

    if not catalog.has_product(purchase.product) {
      fail Refusal(:purchase, purchase.id, :unknown(:product, Text(purchase.product)))
    }
  }

  var by_company = Index<CompanyId>.new()
  for at, sale in sales { by_company.add(sale.purchase.company, at) }
  by_product = ProductIndex(sales, catalog)
  Ledger { ownership, catalog, sales, by_company, by_product }
}

// Returns the positions of the sales that an agreement has to look at, once each. Those are the
// group's, or those of the products that are in its categories on any day from `first` to `last`,
// whichever are fewer. So not all of them need count.
pub fn Ledger.candidates(
  self,
  group: Set<CompanyId>,
  categories: List<Category>?,
  first: Date,
  last: Date,
) -> List<Int> {
  require first <= last
  claim result.all_distinct(at => at)
  claim every at, sale in @sales {
    if group.has(sale.purchase.company)
        and @catalog.listing.is_covered_sometime(sale.purchase.product, categories, first, last) {
      result.has(at)
    }
  }

  companies = group.keys()
  listed = categories else return @by_company.find(companies)
  @by_product.find(@catalog, listed, first, last, most: @by_company.count(companies))
    else @by_company.find(companies)
}

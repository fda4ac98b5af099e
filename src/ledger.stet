// The trading records, checked against each other and indexed by company.
import ./catalog { Catalog, Listing }
import ./ids { CompanyId }
import ./ownership { Ownership }
import ./refusal { Refusal }
import ./register { Register }
import ./sales { Purchase, Sale }

pub type Ledger {
  pub readonly ownership: Ownership,
  pub readonly catalog: Catalog,
  pub readonly sales: ProofOnly<List<Sale>>,
  accounts: Map<CompanyId, List<Sale>>,
}
  claim every sale in @sales { @accounts.has(sale.purchase.company) }
  claim every company, account in @accounts {
    account == @sales.filter(sale => sale.purchase.company == company)
  }

// Whether `refusal` is true of the company or the product that a purchase names.
pub spec fn has_wrong_name(
  purchase: Purchase,
  register: Register,
  listing: Listing,
  refusal: Refusal,
) -> Bool {
  refusal.kind is :purchase and refusal.id == purchase.id and match refusal.reason {
    :unknown(:company, name) =>
      name == Text(purchase.company) and not register.has(purchase.company)
    :unknown(:product, name) =>
      name == Text(purchase.product) and not listing.has_product(purchase.product)
    else => false
  }
}

pub fn Ledger.new(take ownership: Ownership, take catalog: Catalog, sales: [Sale]) -> Ledger {
  spec register = old ownership.register
  spec listing = old catalog.listing
  claim if succeeds { result.sales == sales }
  claim if succeeds {
    result.ownership.register == register and result.catalog.listing == listing
  }

  claim if fails Refusal(refusal) {
    any sale in sales { has_wrong_name(sale.purchase, register, listing, refusal) }
  }

  claim if succeeds {
    every sale in sales {
      register.has(sale.purchase.company) and listing.has_product(sale.purchase.product)
    }
  }

  for sale in sales {
    purchase = sale.purchase
    if not ownership.has(purchase.company) {
      fail Refusal(:purchase, purchase.id, :unknown(:company, Text(purchase.company)))
    }

    if not catalog.has_product(purchase.product) {
      fail Refusal(:purchase, purchase.id, :unknown(:product, Text(purchase.product)))
    }
  }

  accounts = sales.group_by(sale => sale.purchase.company)
  Ledger { ownership, catalog, sales: proof_only(sales), accounts }
}

// Returns each sale to a company of the group, once.
pub fn Ledger.sales_to(self, group: Set<CompanyId>) -> List<Sale> {
  claim is_permutation(result, @sales.filter(sale => group.has(sale.purchase.company)))

  var found = List<Sale>()
  for company in group {
    invariant every sale: Sale {
      found.count_of(sale)
        == if group.has(sale.purchase.company) and not _rest.has(sale.purchase.company) {
          @sales.count_of(sale)
        } else {
          0
        }
    }

    found.extend(@accounts.get(company) else continue)
  }

  found
}

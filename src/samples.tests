// Short ways for the tests to write records.
import time { Date }
import ./catalog { Reclassification }
import ./ids { Category, CompanyId, ProductId }
import ./money { Amount }
import ./ownership { OwnershipChange }
import ./sales { Purchase, Return }

pub fn day(text: Str) -> Date { Date.parse(text) else panic("a test's dates are valid") }

pub fn bought(
  id: Str,
  date: Str,
  amount: Amount,
  company: CompanyId = "acme",
  product: ProductId = "saw",
) -> Purchase {
  Purchase { id, company, product, date: day(date), amount }
}

pub fn returned(id: Str, purchase: Str, date: Str, amount: Amount) -> Return {
  Return { id, purchase, date: day(date), amount }
}

pub fn moved(product: ProductId, category: Category, date: Str) -> Reclassification {
  Reclassification { product, category, date: day(date) }
}

pub fn sold(company: CompanyId, owner: CompanyId?, date: Str) -> OwnershipChange {
  OwnershipChange { company, owner, date: day(date) }
}

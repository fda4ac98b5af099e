// Sets each return against the purchase that it came from.
import time { Date }
import ./ids { CompanyId, ProductId }
import ./money { Amount, Money }
import ./refusal { Refusal, unique_ids }

// One line of an invoice.
pub data Purchase { id: Text, company: CompanyId, product: ProductId, date: Date, amount: Amount }

// Goods that came back. `purchase` is the id of the purchase that they were part of.
pub data Return { id: Text, purchase: Text, date: Date, amount: Amount }

// A purchase with all that came back from it. The dates of the returns are left out on purpose, so
// that a return can only ever count in the period of its purchase.
pub data Sale { purchase: Purchase, returned: Amount } where returned <= purchase.amount

pub fn Sale.net(self) -> Amount { @purchase.amount - @returned }

pub spec fn cents_returned(sent_back: [Return], purchase: Text) -> Int {
  sent_back.sum(each => if each.purchase == purchase { each.amount.units } else { 0 })
}

// There's one sale for each purchase, which carries just the returns that name it.
pub spec fn are_net_of_returns(sales: [Sale], purchases: [Purchase], sent_back: [Return]) -> Bool {
  sales.size == purchases.size and every at, sale in sales {
    sale.purchase == purchases[at]
      and sale.returned.units == cents_returned(sent_back, purchases[at].id)
  }
}

pub fn net_of_returns(purchases: [Purchase], sent_back: [Return]) -> List<Sale> {
  claim if succeeds { are_net_of_returns(result, purchases, sent_back) }

  // No return is lost for want of a purchase, or set against two.
  claim if succeeds {
    every each in sent_back {
      any purchase in purchases { purchase.id == each.purchase }
    }
  }

  claim if succeeds { has_unique_ids(purchases) }

  positions = positions_by_id(purchases)
  _ = unique_ids(:goods_return, sent_back, each => each.id)

  var sales = purchases.map(purchase => Sale { purchase, returned: 0 })
  for done, each in sent_back {
    invariant sales.size == purchases.size and every at, sale in sales {
      sale.purchase == purchases[at]
        and sale.returned.units == cents_returned(sent_back[..done], purchases[at].id)
    }

    at = positions.get(each.purchase)
      else fail Refusal(:goods_return, each.id, :unknown(:purchase, each.purchase))
    edit sale = sales[at]
    if each.date < sale.purchase.date { fail Refusal(:goods_return, each.id, :before_purchase) }
    if each.amount > sale.net() { fail Refusal(:goods_return, each.id, :exceeds_purchase) }
    sale.returned += each.amount
  }

  sales
}

pub spec fn has_unique_ids(purchases: [Purchase]) -> Bool {
  every i, a in purchases {
    every j, b in purchases { i == j or a.id != b.id }
  }
}

// It also checks that the purchases' total fits in a Money, so that no later sum of them overflows.
fn positions_by_id(purchases: [Purchase]) -> Map<Text, Int> {
  claim if succeeds {
    every at, purchase in purchases { result.get(purchase.id) == at }
  }

  claim if succeeds {
    every id, at in result { 0 <= at < purchases.size and purchases[at].id == id }
  }

  var positions = Map<Text, Int>(), total: Money = 0
  for at, purchase in purchases {
    if positions.has(purchase.id) { fail Refusal(:purchase, purchase.id, :listed_twice) }
    total = total.checked_add(purchase.amount) else fail Refusal(:purchase, purchase.id, :too_large)
    positions[purchase.id] = at
  }

  positions
}

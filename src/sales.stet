// Sets each return against the purchase that it came from.
import time { Date }
import ./ids { CompanyId, ProductId }
import ./money { Amount, Money }
import ./refusal { Reason, Refusal, has_two, unique_ids }

// One line of an invoice.
pub data Purchase { id: Text, company: CompanyId, product: ProductId, date: Date, amount: Amount }

// Goods that came back. `purchase` is the id of the purchase that they were part of.
pub data Return { id: Text, purchase: Text, date: Date, amount: Amount }

// A purchase with all that came back from it. The dates of the returns are left out on purpose, so
// that a return can only ever count in the period of its purchase.
pub data Sale { purchase: Purchase, returned: Amount } where returned <= purchase.amount

pub fn Sale.net(self) -> Amount { @purchase.amount - @returned }

pub spec fn cents_returned(sent_back: [Return], purchase: Text) -> Int {
  sent_back.sum(each => if each.purchase == purchase { each.amount.units } else { 0 })
}

// There's one sale for each purchase, which carries just the returns that name it.
pub spec fn are_net_of_returns(sales: [Sale], purchases: [Purchase], sent_back: [Return]) -> Bool {
  sales.size == purchases.size and every at, sale in sales {
    sale.purchase == purchases[at]
      and sale.returned.units == cents_returned(sent_back, purchases[at].id)
  }
}

// Whether `refusal` is true of a return, or of a purchase's id or amount.
pub spec fn has_fault(purchases: [Purchase], sent_back: [Return], refusal: Refusal) -> Bool {
  id = refusal.id
  match (refusal.kind, refusal.reason) {
    (:purchase, :listed_twice) => has_two(purchases, each => each.id == id)
    (:purchase, :too_large) => any at, each in purchases {
      each.id == id and cents_bought(purchases[..at + 1]) > Int.max_value()
    }
    (:goods_return, :listed_twice) => has_two(sent_back, each => each.id == id)
    (:goods_return, reason) => any at, each in sent_back {
      each.id == id
        and is_wrong_return(each, cents_returned(sent_back[..at], each.purchase), purchases, reason)
    }
    else => false
  }
}

// `earlier` is what the returns that are listed before this one took back from its purchase.
spec fn is_wrong_return(each: Return, earlier: Int, purchases: [Purchase], reason: Reason) -> Bool {
  match reason {
    :unknown(:purchase, name) => name == each.purchase
      and every purchase in purchases { purchase.id != name }
    :before_purchase => any purchase in purchases {
      purchase.id == each.purchase and each.date < purchase.date
    }
    :exceeds_purchase => any purchase in purchases {
      purchase.id == each.purchase and earlier + each.amount.units > purchase.amount.units
    }
    else => false
  }
}

spec fn cents_bought(purchases: [Purchase]) -> Int { purchases.sum(each => each.amount.units) }

pub fn net_of_returns(purchases: [Purchase], sent_back: [Return]) -> List<Sale> {
  claim if fails Refusal(refusal) { has_fault(purchases, sent_back, refusal) }
  claim if succeeds {
    every refusal: Refusal { not has_fault(purchases, sent_back, refusal) }
  }

  claim if succeeds { are_net_of_returns(result, purchases, sent_back) }

  // No return is lost for want of a purchase, or set against two.
  claim if succeeds {
    every each in sent_back {
      any purchase in purchases { purchase.id == each.purchase }
    }
  }

  claim if succeeds { has_unique_ids(purchases) }

  positions = positions_by_id(purchases)
  _ = unique_ids(:goods_return, sent_back, each => each.id)

  var sales = purchases.map(purchase => Sale { purchase, returned: 0 })
  for done, each in sent_back {
    invariant sales.size == purchases.size and every at, sale in sales {
      sale.purchase == purchases[at]
        and sale.returned.units == cents_returned(sent_back[..done], purchases[at].id)
    }

    invariant every at, other in sent_back[..done] {
      every reason: Reason {
        not is_wrong_return(
          other,
          cents_returned(sent_back[..at], other.purchase),
          purchases,
          reason,
        )
      }
    }

    at = positions.get(each.purchase)
      else fail Refusal(:goods_return, each.id, :unknown(:purchase, each.purchase))
    edit sale = sales[at]
    if each.date < sale.purchase.date { fail Refusal(:goods_return, each.id, :before_purchase) }
    if each.amount > sale.net() { fail Refusal(:goods_return, each.id, :exceeds_purchase) }
    sale.returned += each.amount
  }

  sales
}

pub spec fn has_unique_ids(purchases: [Purchase]) -> Bool {
  every i, a in purchases {
    every j, b in purchases { i == j or a.id != b.id }
  }
}

// It also checks that the purchases' total fits in a Money, so that no later sum of them overflows.
fn positions_by_id(purchases: [Purchase]) -> Map<Text, Int> {
  claim if fails Refusal(refusal) {
    refusal.kind is :purchase and has_fault(purchases, [], refusal)
  }

  claim if succeeds {
    every at in 0..purchases.size { cents_bought(purchases[..at + 1]) <= Int.max_value() }
  }

  claim if succeeds {
    every at, purchase in purchases { result.get(purchase.id) == at }
  }

  claim if succeeds {
    every id, at in result { 0 <= at < purchases.size and purchases[at].id == id }
  }

  var positions = Map<Text, Int>(), total: Money = 0
  for at, purchase in purchases {
    invariant every id, found in positions { 0 <= found < at and purchases[found].id == id }

    if positions.has(purchase.id) { fail Refusal(:purchase, purchase.id, :listed_twice) }
    total = total.checked_add(purchase.amount) else fail Refusal(:purchase, purchase.id, :too_large)
    positions[purchase.id] = at
  }

  positions
}

// Which refusals are true of some books. Each kind of record's own module says what its faults are.
import ../ledger { has_wrong_name }
import ../refusal { Refusal, has_two }
import ../sales
import ../true_up { Books }
import ./views { listing_of, register_of }

pub spec fn has_fault(books: Books, refusal: Refusal) -> Bool {
  has_trading_fault(books, refusal)
    or (refusal.kind is :agreement
      and refusal.reason is :listed_twice
      and has_two(books.agreements, each => each.id == refusal.id))
    or any each in books.agreements {
      each.has_fault(register_of(books), listing_of(books), refusal)
    }
}

// A fault in any record but an agreement.
pub spec fn has_trading_fault(books: Books, refusal: Refusal) -> Bool {
  register_of(books).has_fault(refusal)
    or listing_of(books).has_fault(refusal)
    or sales.has_fault(books.purchases, books.returns, refusal)
    or any each in books.purchases {
      has_wrong_name(each, register_of(books), listing_of(books), refusal)
    }
}

// What the records say about which products an agreement covers, and when.
import time { Date }
import ../agreement { Agreement }
import ../calendar { is_in }
import ../catalog { Coverage }
import ../ids { ProductId }
import ./listing { Listing }

pub spec data Cover { listing: Listing, agreement: Agreement }

// `day` is one of the agreement's year.
pub spec fn Cover.has_on(self, product: ProductId, day: Date) -> Bool {
  @listing.is_covered_on(product, @agreement.categories, day)
}

// The overall change has these products.
pub spec fn Cover.has_some_day(self, product: ProductId) -> Bool {
  any day: Date {
    is_in(:this_year, @agreement.first_month, day) and @has_on(product, day)
  }
}

// Like for like is measured on these products.
pub spec fn Cover.has_all_year(self, product: ProductId) -> Bool {
  every day: Date {
    if is_in(:this_year, @agreement.first_month, day) { @has_on(product, day) }
  }
}

pub spec fn Cover.has_coverage(self, product: ProductId, coverage: Coverage) -> Bool {
  (coverage is :every_day) == @has_all_year(product)
    and (coverage is not :no_day) == @has_some_day(product)
}

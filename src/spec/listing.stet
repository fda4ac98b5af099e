// What the records say about each product's category, read with no index.
import time { Date }
import ../catalog { Product, Reclassification }
import ../ids { Category, ProductId }
import ../refusal { Refusal, has_two }

pub spec data Listing {
  categories: List<Category>,
  products: List<Product>,
  changes: List<Reclassification>,
}

pub spec fn Listing.has_product(self, product: ProductId) -> Bool {
  any each in @products { each.id == product }
}

// The latest change up to `date` decides, and without one the product has its first category.
pub spec fn Listing.category_on(self, product: ProductId, date: Date) -> Category? {
  latest = @changes.find_where(change => change.product == product and @holds_on(change, date))
  if latest is some(at) { return @changes[at].category }
  @products[try @products.find_where(each => each.id == product)].category
}

spec fn Listing.holds_on(self, change: Reclassification, date: Date) -> Bool {
  change.date <= date and every other in @changes {
    other.product != change.product or other.date <= change.date or other.date > date
  }
}

// Whether the product is in one of `covered` on that day. With none, any category will do.
pub spec fn Listing.is_covered_on(
  self,
  product: ProductId,
  covered: List<Category>?,
  date: Date,
) -> Bool {
  category = @category_on(product, date) else return false
  listed = covered else return true
  listed.has(category)
}

pub spec fn Listing.is_covered_sometime(
  self,
  product: ProductId,
  covered: List<Category>?,
  first: Date,
  last: Date,
) -> Bool {
  any date: Date {
    first <= date <= last and @is_covered_on(product, covered, date)
  }
}

pub spec fn Listing.is_covered_throughout(
  self,
  product: ProductId,
  covered: List<Category>?,
  first: Date,
  last: Date,
) -> Bool {
  every date: Date {
    if first <= date <= last { @is_covered_on(product, covered, date) }
  }
}

// Whether `refusal` is true of a category, a product or a reclassification.
pub spec fn Listing.has_fault(self, refusal: Refusal) -> Bool {
  id = ProductId(refusal.id)
  match (refusal.kind, refusal.reason) {
    (:category, :listed_twice) => has_two(@categories, each => each == Category(refusal.id))
    (:product, :listed_twice) => has_two(@products, each => each.id == id)
    (:product, :unknown(:category, name)) => not @categories.has(Category(name))
      and any each in @products { each.id == id and each.category == Category(name) }
    (:reclassification, :unknown(:category, name)) => not @categories.has(Category(name))
      and any each in @changes { each.product == id and each.category == Category(name) }
    (:reclassification, :unknown(:product, name)) => name == refusal.id
      and not @has_product(id)
      and any each in @changes { each.product == id }
    (:reclassification, :same_day(date)) =>
      has_two(@changes, each => each.product == id and each.date == date)
    else => false
  }
}

// Without the changes that are dated after `day`.
pub spec fn Listing.until(self, day: Date) -> Listing {
  Listing { ..self, changes: @changes.filter(change => change.date <= day) }
}

// Without the later changes, a product keeps the category that it has on `day`.
pub proof fn category_is_kept(listing: Listing, day: Date, product: ProductId, date: Date) {
  require listing.changes.all_distinct(each => (each.product, each.date))
  claim if day <= date {
    listing.until(day).category_on(product, date) == listing.category_on(product, day)
  }

  if date < day { return }
  earlier = listing.until(day)
  prove every change in earlier.changes {
    earlier.holds_on(change, date) == listing.holds_on(change, day)
  }
}

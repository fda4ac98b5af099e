// Which category each product is in, day by day.
import time { Date }
import ./history { Change, History }
import ./ids { Category, ProductId }
import ./refusal { Refusal, has_two, unique_ids }

// `category` is the one that the product had before any reclassification.
pub data Product { id: ProductId, category: Category }

// `date` is the first day in the new category. It's in the past if this corrects a mistake.
pub data Reclassification { product: ProductId, category: Category, date: Date }

// What the records say about categories, read with no index. Only claims use this.
pub spec data Listing {
  categories: List<Category>,
  products: List<Product>,
  changes: List<Reclassification>,
}

pub spec fn Listing.has_product(self, product: ProductId) -> Bool {
  any each in @products { each.id == product }
}

// The latest change up to `date` decides, and without one the product has its first category.
pub spec fn Listing.category_on(self, product: ProductId, date: Date) -> Category? {
  latest = @changes.find_where(change => change.product == product and @holds_on(change, date))
  if latest is some(at) { return @changes[at].category }
  @products[try @products.find_where(each => each.id == product)].category
}

spec fn Listing.holds_on(self, change: Reclassification, date: Date) -> Bool {
  change.date <= date and every other in @changes {
    other.product != change.product or other.date <= change.date or other.date > date
  }
}

// Without the changes that are dated after `day`.
pub spec fn Listing.until(self, day: Date) -> Listing {
  Listing { ..self, changes: @changes.filter(change => change.date <= day) }
}

// Without the later changes, a product keeps the category that it has on `day`.
pub proof fn category_is_kept(listing: Listing, day: Date, product: ProductId, date: Date) {
  require listing.changes.all_distinct(each => (each.product, each.date))
  claim if day <= date {
    listing.until(day).category_on(product, date) == listing.category_on(product, day)
  }

  if date < day { return }
  earlier = listing.until(day)
  prove every change in earlier.changes {
    earlier.holds_on(change, date) == listing.holds_on(change, day)
  }
}

// Whether the product is in one of `covered` on that day. With none, any category will do.
pub spec fn Listing.is_covered_on(
  self,
  product: ProductId,
  covered: List<Category>?,
  date: Date,
) -> Bool {
  category = @category_on(product, date) else return false
  listed = covered else return true
  listed.has(category)
}

pub spec fn Listing.is_covered_between(
  self,
  product: ProductId,
  covered: List<Category>?,
  first: Date,
  last: Date,
) -> Bool {
  any date: Date {
    first <= date <= last and @is_covered_on(product, covered, date)
  }
}

// Each product is filed under every category that it has had.
pub spec fn Listing.is_filed_in(self, ever_in: Map<Category, Set<ProductId>>) -> Bool {
  (every each in @products { is_filed(ever_in, each.category, each.id) })
    and every each in @changes { is_filed(ever_in, each.category, each.product) }
}

pub spec fn is_filed(
  ever_in: Map<Category, Set<ProductId>>,
  category: Category,
  product: ProductId,
) -> Bool {
  ever_in.get(category) is some(members) and members.has(product)
}

// Whether `refusal` is true of a category, a product or a reclassification.
pub spec fn Listing.has_fault(self, refusal: Refusal) -> Bool {
  id = ProductId(refusal.id)
  match (refusal.kind, refusal.reason) {
    (:category, :listed_twice) => has_two(@categories, each => each == Category(refusal.id))
    (:product, :listed_twice) => has_two(@products, each => each.id == id)
    (:product, :unknown(:category, name)) => not @categories.has(Category(name))
      and any each in @products { each.id == id and each.category == Category(name) }
    (:reclassification, :unknown(:category, name)) => not @categories.has(Category(name))
      and any each in @changes { each.product == id and each.category == Category(name) }
    (:reclassification, :unknown(:product, name)) => name == refusal.id
      and not @has_product(id)
      and any each in @changes { each.product == id }
    (:reclassification, :same_day(date)) =>
      has_two(@changes, each => each.product == id and each.date == date)
    else => false
  }
}

pub type Catalog {
  pub readonly listing: ProofOnly<Listing>,
  categories: Set<Text>,
  products: Map<ProductId, History<Category>> = Map(),
}
  claim every name: Category { @categories.has(Str(name)) == @listing.categories.has(name) }
  claim every product: ProductId { @products.has(product) == @listing.has_product(product) }
  claim @listing.products.all_distinct(each => each.id)
  claim @listing.changes.all_distinct(each => (each.product, each.date))
  claim every each in @listing.products { @listing.categories.has(each.category) }
  claim every each in @listing.changes { @listing.categories.has(each.category) }
  claim every each in @listing.products {
    @products.get(each.id) is some(history) and history.opening == each.category
  }
  claim every change in @listing.changes {
    @products.get(change.product) is some(history)
      and history.changes.has(Change { date: change.date, value: change.category })
  }
  claim every product, history in @products {
    every change in history.changes {
      @listing.changes.has(Reclassification { product, category: change.value, date: change.date })
    }
  }

pub fn Catalog.new(
  categories: [Category],
  products: [Product],
  reclassifications: [Reclassification],
) -> Catalog {
  spec listing = Listing { categories, products, changes: reclassifications }
  claim if succeeds { result.listing == listing }
  claim if fails Refusal(refusal) { listing.has_fault(refusal) }
  claim if succeeds {
    every refusal: Refusal { not listing.has_fault(refusal) }
  }

  var catalog = Catalog {
    listing: proof_only(Listing { categories, products: [], changes: [] }),
    categories: unique_ids(:category, categories, each => Text(each)),
  }

  for product in products { catalog.add(product) }
  for change in reclassifications { catalog.reclassify(change) }
  catalog
}

fn Catalog.add(edit self, product: Product) {
  id = Str(product.id)
  if @has_product(product.id) { fail Refusal(:product, id, :listed_twice) }
  if not @has_category(product.category) {
    fail Refusal(:product, id, :unknown(:category, Text(product.category)))
  }

  @products[product.id] = History.new(product.category)
  @listing = proof_only(Listing { ..@listing, products: @listing.products + [product] })
}

fn Catalog.reclassify(edit self, change: Reclassification) {
  id = Str(change.product)
  if not @has_category(change.category) {
    fail Refusal(:reclassification, id, :unknown(:category, Text(change.category)))
  }

  edit history =
    @products.get(change.product) else fail Refusal(:reclassification, id, :unknown(:product, id))
  if not history.record(change.date, change.category) {
    fail Refusal(:reclassification, id, :same_day(change.date))
  }

  @listing = proof_only(Listing { ..@listing, changes: @listing.changes + [change] })
}

pub fn Catalog.has_category(self, category: Category) -> Bool { @categories.has(Str(category)) }

pub fn Catalog.has_product(self, product: ProductId) -> Bool { @products.has(product) }

// Returns none for a product that isn't in the catalog.
pub fn Catalog.category_on(self, product: ProductId, date: Date) -> read Category? {
  claim result == @listing.category_on(product, date)

  // Of two changes that could both be the latest, the claim and the code might each find another.
  prove every a in @listing.changes {
    every b in @listing.changes {
      a.product != b.product or a.date != b.date or a.category == b.category
    }
  }

  history = try @products.get(product)
  history.on(date)
}

// Whether the product is in one of `covered` on every day from `first` to `last`.
pub fn Catalog.is_covered_throughout(
  self,
  product: ProductId,
  covered: Set<Category>?,
  first: Date,
  last: Date,
) -> Bool {
  require first <= last
  claim result == every date: Date {
    if first <= date <= last { @listing.is_covered_on(product, covered?.keys(), date) }
  }

  prove every date: Date {
    @listing.category_on(product, date) == @category_on(product, date)
  }

  history = @products.get(product) else return false
  prove every date: Date { @listing.category_on(product, date) == history.on(date) }
  listed = covered else return true
  prove @listing.is_covered_on(product, covered?.keys(), first) == listed.has(history.on(first))
  prove every change in history.changes {
    @listing.is_covered_on(product, covered?.keys(), change.date) == listed.has(change.value)
  }

  listed.has(history.on(first))
    and not history.changes.any(
      change => first < change.date <= last and not listed.has(change.value)
    )
}

// Whether the product is in one of `covered` on any day from `first` to `last`.
pub fn Catalog.is_covered_sometime(
  self,
  product: ProductId,
  covered: Set<Category>?,
  first: Date,
  last: Date,
) -> Bool {
  require first <= last
  claim result == @listing.is_covered_between(product, covered?.keys(), first, last)

  prove every date: Date {
    @listing.category_on(product, date) == @category_on(product, date)
  }

  history = @products.get(product) else return false
  prove every date: Date { @listing.category_on(product, date) == history.on(date) }
  prove @listing.is_covered_on(product, covered?.keys(), first)
    == (covered?.has(history.on(first)) else true)
  listed = covered else return true
  prove every change in history.changes {
    @listing.is_covered_on(product, covered?.keys(), change.date) == listed.has(change.value)
  }

  listed.has(history.on(first))
    or history.changes.any(change => first < change.date <= last and listed.has(change.value))
}

// Returns the products that each category has had at any time.
pub fn Catalog.ever_in(self) -> Map<Category, Set<ProductId>> {
  claim @listing.is_filed_in(result)

  var ever_in = Map<Category, Set<ProductId>>()
  for product, history in @products {
    invariant every other, own in @products { _rest.has(other) or has_filed(ever_in, other, own) }

    file_product(edit ever_in, product, history)
  }

  ever_in
}

spec fn has_filed(
  ever_in: Map<Category, Set<ProductId>>,
  product: ProductId,
  history: History<Category>,
) -> Bool {
  is_filed(ever_in, history.opening, product)
    and every change in history.changes { is_filed(ever_in, change.value, product) }
}

fn file_product(
  edit ever_in: Map<Category, Set<ProductId>>,
  product: ProductId,
  history: History<Category>,
) {
  claim has_filed(ever_in, product, history)
  claim every category: Category {
    every other: ProductId {
      if is_filed(old ever_in, category, other) { is_filed(ever_in, category, other) }
    }
  }

  ever_in.get_or_insert(history.opening, Set()).add(product)
  for change in history.changes { ever_in.get_or_insert(change.value, Set()).add(product) }
}

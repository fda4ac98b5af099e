// Which category each product is in, day by day.
import time { Date }
import ./history { Change, History }
import ./ids { Category, ProductId }
import ./refusal { Refusal, unique_ids }
import ./spec/listing { Listing }

// `category` is the one that the product had before any reclassification.
pub data Product { id: ProductId, category: Category }

// `date` is the first day in the new category. It's in the past if this corrects a mistake.
pub data Reclassification { product: ProductId, category: Category, date: Date }

pub type Catalog {
  pub readonly listing: ProofOnly<Listing>,
  categories: Set<Text>,
  pub readonly products: Map<ProductId, History<Category>> = Map(),
}
  claim every name: Category { @categories.has(Str(name)) == @listing.categories.has(name) }
  claim every product: ProductId { @products.has(product) == @listing.has_product(product) }
  claim @listing.products.all_distinct(each => each.id)
  claim @listing.changes.all_distinct(each => (each.product, each.date))
  claim every each in @listing.products { @listing.categories.has(each.category) }
  claim every each in @listing.changes { @listing.categories.has(each.category) }
  claim every each in @listing.products {
    @products.get(each.id) is some(history) and history.opening == each.category
  }
  claim every change in @listing.changes {
    @products.get(change.product) is some(history)
      and history.changes.has(Change { date: change.date, value: change.category })
  }
  claim every product, history in @products {
    every change in history.changes {
      @listing.changes.has(Reclassification { product, category: change.value, date: change.date })
    }
  }

pub fn Catalog.new(
  categories: [Category],
  products: [Product],
  reclassifications: [Reclassification],
) -> Catalog {
  spec listing = Listing { categories, products, changes: reclassifications }
  claim if succeeds { result.listing == listing }
  claim if fails Refusal(refusal) { listing.has_fault(refusal) }
  claim if succeeds {
    every refusal: Refusal { not listing.has_fault(refusal) }
  }

  var catalog = Catalog {
    listing: proof_only(Listing { categories, products: [], changes: [] }),
    categories: unique_ids(:category, categories, each => Text(each)),
  }

  for product in products { catalog.add(product) }
  for change in reclassifications { catalog.reclassify(change) }
  catalog
}

fn Catalog.add(edit self, product: Product) {
  id = Str(product.id)
  if @has_product(product.id) { fail Refusal(:product, id, :listed_twice) }
  if not @has_category(product.category) {
    fail Refusal(:product, id, :unknown(:category, Text(product.category)))
  }

  @products[product.id] = History.new(product.category)
  @listing = proof_only(Listing { ..@listing, products: @listing.products + [product] })
}

fn Catalog.reclassify(edit self, change: Reclassification) {
  id = Str(change.product)
  if not @has_category(change.category) {
    fail Refusal(:reclassification, id, :unknown(:category, Text(change.category)))
  }

  edit history =
    @products.get(change.product) else fail Refusal(:reclassification, id, :unknown(:product, id))
  if not history.record(change.date, change.category) {
    fail Refusal(:reclassification, id, :same_day(change.date))
  }

  @listing = proof_only(Listing { ..@listing, changes: @listing.changes + [change] })
}

pub fn Catalog.has_category(self, category: Category) -> Bool { @categories.has(Str(category)) }

pub fn Catalog.has_product(self, product: ProductId) -> Bool { @products.has(product) }

// Returns none for a product that isn't in the catalog.
pub fn Catalog.category_on(self, product: ProductId, date: Date) -> read Category? {
  claim result == @listing.category_on(product, date)

  // Of two changes that could both be the latest, the claim and the code might each find another.
  prove every a in @listing.changes {
    every b in @listing.changes {
      a.product != b.product or a.date != b.date or a.category == b.category
    }
  }

  history = try @products.get(product)
  history.on(date)
}

pub type Coverage = no_day | some_days | every_day

// On which of the days from `first` to `last` the product is in one of `covered`. With none, any
// category will do.
pub fn Catalog.coverage(
  self,
  product: ProductId,
  covered: Set<Category>?,
  first: Date,
  last: Date,
) -> Coverage {
  require first <= last
  claim (result is :every_day)
    == @listing.is_covered_throughout(product, covered?.keys(), first, last)
  claim (result is not :no_day)
    == @listing.is_covered_sometime(product, covered?.keys(), first, last)

  prove every date: Date {
    @listing.category_on(product, date) == @category_on(product, date)
  }

  prove @listing.is_covered_on(product, covered?.keys(), first)
    == (@category_on(product, first) is some(own) and (covered?.has(own) else true))
  history = @products.get(product) else return :no_day
  prove every date: Date { @listing.category_on(product, date) == history.on(date) }
  listed = covered else return :every_day
  prove every change in history.changes {
    @listing.is_covered_on(product, covered?.keys(), change.date) == listed.has(change.value)
  }

  starts_in = listed.has(history.on(first))
  moves_across = history.changes.any(change => {
    first < change.date <= last and listed.has(change.value) != starts_in
  })

  if moves_across { :some_days } else if starts_in { :every_day } else { :no_day }
}

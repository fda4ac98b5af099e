// Which category each product is in, day by day.
import time { Date }
import ./history { History }
import ./ids { Category, ProductId }
import ./refusal { Refusal, unique_ids }

// `category` is the one that the product had before any reclassification.
pub data Product { id: ProductId, category: Category }

// `date` is the first day in the new category. It's in the past if this corrects a mistake.
pub data Reclassification { product: ProductId, category: Category, date: Date }

pub type Catalog { categories: Set<Text>, products: Map<ProductId, History<Category>> = Map() }

pub fn Catalog.new(
  categories: [Category],
  products: [Product],
  reclassifications: [Reclassification],
) -> Catalog {
  var catalog = Catalog { categories: unique_ids(:category, categories, each => Text(each)) }
  for product in products { catalog.add(product) }
  for change in reclassifications { catalog.reclassify(change) }
  catalog
}

fn Catalog.add(edit self, product: Product) {
  id = Str(product.id)
  if @has_product(product.id) { fail Refusal(:product, id, :listed_twice) }
  if not @has_category(product.category) {
    fail Refusal(:product, id, :unknown(:category, Text(product.category)))
  }

  @products[product.id] = History.new(product.category)
}

fn Catalog.reclassify(edit self, change: Reclassification) {
  id = Str(change.product)
  if not @has_category(change.category) {
    fail Refusal(:reclassification, id, :unknown(:category, Text(change.category)))
  }

  edit history =
    @products.get(change.product) else fail Refusal(:reclassification, id, :unknown(:product, id))
  if not history.record(change.date, change.category) {
    fail Refusal(:reclassification, id, :same_day(change.date))
  }
}

pub fn Catalog.has_category(self, category: Category) -> Bool { @categories.has(Str(category)) }

pub fn Catalog.has_product(self, product: ProductId) -> Bool { @products.has(product) }

// Returns none for a product that isn't in the catalog.
pub fn Catalog.category_on(self, product: ProductId, date: Date) -> read Category? {
  history = try @products.get(product)
  history.on(date)
}

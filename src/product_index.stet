// Finds sales by the category that their product has on some day, whenever they were made.
import time { Date }
import ./catalog { Catalog, Product, Reclassification }
import ./ids { Category, ProductId }
import ./index { Index }
import ./sales { Sale }

pub type ProductIndex {
  sales: Index<ProductId>,
  ever_in: Map<Category, Set<ProductId>>,  // The products that each category has had at any time.
}

pub fn ProductIndex.new(
  sales: [Sale],
  products: [Product],
  changes: [Reclassification],
) -> ProductIndex {
  var by_product = Index<ProductId>.new()
  for at, sale in sales { by_product.add(sale.purchase.product, at) }

  var ever_in = Map<Category, Set<ProductId>>()
  for each in products { ever_in.get_or_insert(each.category, Set()).add(each.id) }
  for each in changes {
    ever_in.get_or_insert(each.category, Set()).add(each.product)
  }

  ProductIndex { sales: by_product, ever_in }
}

// Returns the positions of the sales whose product is in one of `categories` on `day`, once each.
// Returns none if that would mean going through more than `most` products or sales.
pub fn ProductIndex.find(
  self,
  catalog: Catalog,
  categories: [Category],
  day: Date,
  most: Int,
) -> List<Int>? {
  if categories.sum(category => @ever_in.get(category)?.size else 0) > most { return none }

  var products = List<ProductId>()
  for category in categories {
    members = @ever_in.get(category) else continue
    products += members.keys().filter(product => catalog.category_on(product, day) == category)
  }

  if @sales.count(products) > most { none } else { @sales.find(products) }
}

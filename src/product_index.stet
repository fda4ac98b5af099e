// Finds sales by the category that their product has on some day, whenever they were made.
import time { Date }
import ./catalog { Catalog, Listing, Product, Reclassification }
import ./ids { Category, ProductId }
import ./index { Index }
import ./sales { Sale }

pub type ProductIndex {
  sales: Index<ProductId>,
  ever_in: Map<Category, Set<ProductId>>,  // The products that each category has had at any time.
}

pub spec fn ProductIndex.has_sale(self, product: ProductId, at: Int) -> Bool {
  @sales.has(product, at)
}

pub spec fn ProductIndex.has_product(self, category: Category, product: ProductId) -> Bool {
  is_filed(@ever_in, category, product)
}

spec fn is_filed(
  ever_in: Map<Category, Set<ProductId>>,
  category: Category,
  product: ProductId,
) -> Bool {
  ever_in.get(category) is some(members) and members.has(product)
}

pub spec fn ProductIndex.is_of(self, sales: [Sale], listing: Listing) -> Bool {
  (every at, sale in sales { @has_sale(sale.purchase.product, at) })
    and (every each in listing.products { @has_product(each.category, each.id) })
    and every each in listing.changes { @has_product(each.category, each.product) }
}

pub fn ProductIndex.new(
  sales: [Sale],
  products: [Product],
  changes: [Reclassification],
) -> ProductIndex {
  claim result.is_of(sales, Listing { categories: [], products, changes })

  var by_product = Index<ProductId>.new()
  for at, sale in sales { by_product.add(sale.purchase.product, at) }

  var ever_in = Map<Category, Set<ProductId>>()
  for each in products { ever_in.get_or_insert(each.category, Set()).add(each.id) }
  for each in changes {
    ever_in.get_or_insert(each.category, Set()).add(each.product)
  }

  ProductIndex { sales: by_product, ever_in }
}

// Returns the positions of the sales whose product is in one of `categories` on `day`, once each.
// Returns none if that would mean going through more than `most` products or sales.
pub fn ProductIndex.find(
  self,
  catalog: Catalog,
  categories: [Category],
  day: Date,
  most: Int,
) -> List<Int>? {
  claim if result is some(found) { found.all_distinct(at => at) }
  claim if result is some(found) {
    every product: ProductId {
      every at: Int {
        if catalog.listing.category_on(product, day) is some(category)
            and categories.has(category)
            and @has_product(category, product)
            and @has_sale(product, at) {
          found.has(at)
        }
      }
    }
  }

  if categories.sum(category => @ever_in.get(category)?.size else 0) > most { return none }

  var products = List<ProductId>()
  for done, category in categories {
    invariant every product: ProductId {
      if catalog.listing.category_on(product, day) is some(own)
          and categories[..done].has(own)
          and @has_product(own, product) {
        products.has(product)
      }
    }

    members = @ever_in.get(category) else continue
    products += members.keys().filter(product => catalog.category_on(product, day) == category)
  }

  if @sales.count(products) > most { none } else { @sales.find(products) }
}

// Finds sales by the categories that their product has on some days, whenever they were made.
import time { Date }
import ./catalog { Catalog }
import ./history { History }
import ./ids { Category, ProductId }
import ./index { Index }
import ./sales { Sale }
import ./spec/listing { Listing }

// The products that each category has had at any time.
type Filing = Map<Category, Set<ProductId>>

pub type ProductIndex { sales: Index<ProductId>, ever_in: Filing }

pub spec fn ProductIndex.has_sale(self, product: ProductId, at: Int) -> Bool {
  @sales.has(product, at)
}

pub spec fn ProductIndex.has_products(self, listing: Listing) -> Bool {
  are_all_filed(@ever_in, listing)
}

pub spec fn ProductIndex.is_of(self, sales: [Sale], listing: Listing) -> Bool {
  @has_products(listing) and every at, sale in sales { @has_sale(sale.purchase.product, at) }
}

pub fn ProductIndex.new(sales: [Sale], catalog: Catalog) -> ProductIndex {
  claim result.is_of(sales, catalog.listing)

  var by_product = Index<ProductId>.new()
  for at, sale in sales { by_product.add(sale.purchase.product, at) }
  ProductIndex { sales: by_product, ever_in: file_products(catalog) }
}

// Returns the positions of the sales whose product is in one of `categories` on any day from
// `first` to `last`, once each. Returns none if that would mean going through more than `most`
// products or sales.
pub fn ProductIndex.find(
  self,
  catalog: Catalog,
  categories: List<Category>,
  first: Date,
  last: Date,
  most: Int,
) -> List<Int>? {
  require first <= last
  proved require @has_products(catalog.listing)
  claim if result is some(found) { found.all_distinct(at => at) }
  claim if result is some(found) {
    every product: ProductId {
      every at: Int {
        if catalog.listing.is_covered_sometime(product, categories, first, last)
            and @has_sale(product, at) {
          found.has(at)
        }
      }
    }
  }

  if categories.sum(category => @ever_in.get(category)?.size else 0) > most { return none }

  var ever = Set<ProductId>()
  for done, category in categories {
    invariant every own in categories[..done] {
      every product: ProductId {
        if is_filed(@ever_in, own, product) { ever.has(product) }
      }
    }

    ever.add_all(@ever_in.get(category) else continue)
  }

  prove every product: ProductId {
    every date: Date {
      if catalog.listing.category_on(product, date) is some(own) {
        is_filed(@ever_in, own, product)
      }
    }
  }

  prove every product: ProductId {
    if catalog.listing.is_covered_sometime(product, categories, first, last) { ever.has(product) }
  }

  covered: Set<Category>? = Set.of(categories)
  prove every product: ProductId {
    catalog.listing.is_covered_sometime(product, covered?.keys(), first, last)
      == catalog.listing.is_covered_sometime(product, categories, first, last)
  }

  products = ever.keys().filter(each => catalog.coverage(each, covered, first, last) is not :no_day)
  prove every product: ProductId {
    if catalog.listing.is_covered_sometime(product, categories, first, last) {
      products.has(product)
    }
  }

  if @sales.count(products) > most { none } else { @sales.find(products) }
}

fn file_products(catalog: Catalog) -> Filing {
  claim are_all_filed(result, catalog.listing)

  var ever_in = Filing()
  for product, history in catalog.products {
    invariant every other, own in catalog.products {
      _rest.has(other) or is_history_filed(ever_in, other, own)
    }

    file_product(edit ever_in, product, history)
  }

  ever_in
}

fn file_product(edit ever_in: Filing, product: ProductId, history: History<Category>) {
  claim is_history_filed(ever_in, product, history)
  claim every category: Category {
    every other: ProductId {
      if is_filed(old ever_in, category, other) { is_filed(ever_in, category, other) }
    }
  }

  ever_in.get_or_insert(history.opening, Set()).add(product)
  for change in history.changes { ever_in.get_or_insert(change.value, Set()).add(product) }
}

spec fn is_filed(ever_in: Filing, category: Category, product: ProductId) -> Bool {
  ever_in.get(category) is some(members) and members.has(product)
}

spec fn is_history_filed(ever_in: Filing, product: ProductId, history: History<Category>) -> Bool {
  is_filed(ever_in, history.opening, product)
    and every change in history.changes { is_filed(ever_in, change.value, product) }
}

// Each product is filed under every category that it has had.
spec fn are_all_filed(ever_in: Filing, listing: Listing) -> Bool {
  (every each in listing.products { is_filed(ever_in, each.category, each.id) })
    and every each in listing.changes { is_filed(ever_in, each.category, each.product) }
}

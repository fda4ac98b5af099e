// The same figures, summed over what the code works with: first the ledger's sales, and then an
// agreement's entries.
import ../agreement { Agreement }
import ../entry { Entry }
import ../sales { Sale, cents_returned }
import ../true_up { Books }
import ./cover { Cover }
import ./figures { Figure, Measure, Standing }
import ./members { Members }
import ./views { cover_of, members_of }

pub spec fn figure_of_sale(sale: Sale, figure: Figure, members: Members, cover: Cover) -> Int {
  figure.of_purchase(sale.purchase, sale.returned.units, members, cover)
}

pub spec fn figure_in_sales(sales: [Sale], figure: Figure, members: Members, cover: Cover) -> Int {
  sales.sum(sale => figure_of_sale(sale, figure, members, cover))
}

// An entry carries its standing, so it needs no records.
pub spec fn figure_of_entry(entry: Entry, figure: Figure) -> Int {
  standing = Standing {
    company: entry.purchase.company,
    category: entry.category,
    quarter: entry.period.quarter,
    qualifies: entry.qualifies,
    is_compared: entry.is_compared,
    is_overall: entry.is_overall,
  }

  if entry.period.year != figure.year or not figure.part.has(standing) { return 0 }
  figure.measure.of(entry.purchase, entry.purchase.amount.units - entry.kept.units)
}

pub spec fn figure_in_entries(entries: [Entry], figure: Figure) -> Int {
  entries.sum(entry => figure_of_entry(entry, figure))
}

// The sales can stand in for any books that have the same purchases, if `measure` makes of each
// sale what the figure's own measure makes of its records.
pub proof fn sales_stand_in_for_books(
  sales: [Sale],
  measure: Measure,
  books: Books,
  agreement: Agreement,
  figure: Figure,
) {
  spec members = members_of(books, agreement)
  spec cover = cover_of(books, agreement)

  require sales.size == books.purchases.size
  require every at, sale in sales {
    sale.purchase == books.purchases[at]
      and measure.of(sale.purchase, sale.returned.units)
        == figure.measure.of(sale.purchase, cents_returned(books.returns, sale.purchase.id))
  }

  claim figure_in_sales(sales, Figure { ..figure, measure }, members, cover)
    == figure.in_books(books, agreement)
}

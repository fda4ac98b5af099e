// The parts of the books that the other specs are about.
import ../agreement { Agreement }
import ../ledger { Ledger }
import ../sales { are_net_of_returns }
import ../true_up { Books }
import ./cover { Cover }
import ./listing { Listing }
import ./members { Members }
import ./register { Register }

pub spec fn register_of(books: Books) -> Register {
  Register { companies: books.companies, changes: books.ownership_changes }
}

pub spec fn listing_of(books: Books) -> Listing {
  Listing {
    categories: books.categories,
    products: books.products,
    changes: books.reclassifications,
  }
}

pub spec fn members_of(books: Books, agreement: Agreement) -> Members {
  Members { register: register_of(books), agreement }
}

pub spec fn cover_of(books: Books, agreement: Agreement) -> Cover {
  Cover { listing: listing_of(books), agreement }
}

pub spec fn is_ledger_of(ledger: Ledger, books: Books) -> Bool {
  ledger.ownership.register == register_of(books)
    and ledger.catalog.listing == listing_of(books)
    and are_net_of_returns(ledger.sales, books.purchases, books.returns)
}

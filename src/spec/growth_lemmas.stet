// Lemmas that tie a statement's like-for-like volumes and overall change to what its buyers kept.
import ../agreement { Agreement }
import ../calendar { Year }
import ../growth { Comparison }
import ../ids { ProductId }
import ../step_figures { StepFigures }
import ../true_up { Books }
import ./columns { are_figures_of }
import ./figures { Figure, overall_change_of }
import ./growth_sums { Buyers, cents_kept, is_flat, like_for_like_cents, overall_change_cents }
import ./members { Members }
import ./views { cover_of, members_of }

// The figures have the volumes that a statement's claims are about.
pub proof fn figures_are_the_sums(figures: StepFigures, books: Books, agreement: Agreement) {
  spec like_for_like = figures.like_for_like

  require are_figures_of(figures, books, agreement)

  claim figures.volume.units == Figure { year: :this_year }.in_books(books, agreement)
  claim like_for_like.volume.units == like_for_like_cents(books, agreement, :this_year)
  claim like_for_like.last_year_volume.units == like_for_like_cents(books, agreement, :last_year)
  claim figures.overall_change.units == overall_change_cents(books, agreement)
  claim every at, condition in agreement.mix {
    part = Figure { year: :this_year, part: :categories(condition.categories) }
    figures.mix.get(at)?.units == part.in_books(books, agreement)
  }

  // The columns are Figures, and the claims are about what the buyers kept.
  compared_purchases_qualify(books, agreement, :this_year)
  compared_purchases_qualify(books, agreement, :last_year)
  overall_parts_give_the_change(books, agreement)
  prove figures.cents_in(:volume) == figures.volume.units
  prove figures.cents_in(:compared(:this_year)) == like_for_like.volume.units
  prove figures.cents_in(:compared(:last_year)) == like_for_like.last_year_volume.units
  prove figures.cents_in(:overall_change) == figures.overall_change.units
  prove every at, each in figures.mix { figures.cents_in(:mix(at)) == each.units }
}

// Every purchase that's compared also qualifies, in either year.
proof fn compared_purchases_qualify(books: Books, agreement: Agreement, year: Year) {
  claim Figure { year, part: :compared }.in_books(books, agreement)
    == like_for_like_cents(books, agreement, year)
}

proof fn overall_parts_give_the_change(books: Books, agreement: Agreement) {
  claim overall_change_cents(books, agreement)
    == overall_change_of(figure => figure.in_books(books, agreement))
}

// Flat buying leaves the overall change at zero, or else the like-for-like rise, so no rise counts.
pub proof fn flat_buying_is_no_rise(comparison: Comparison, books: Books, agreement: Agreement) {
  spec like_for_like = comparison.like_for_like
  spec members = members_of(books, agreement)
  spec cover = cover_of(books, agreement)

  require like_for_like.volume.units == like_for_like_cents(books, agreement, :this_year)
  require like_for_like.last_year_volume.units == like_for_like_cents(books, agreement, :last_year)
  require comparison.overall_change.units == overall_change_cents(books, agreement)

  claim every buyers: Buyers {
    if is_flat(books, members, buyers) { comparison.cents_risen() == 0 }
  }

  if is_flat(books, members, :on_last_day) {
    flat_for_any_products(books, members, :on_last_day, product => cover.has_some_day(product))
  }

  if is_flat(books, members, :all_year) {
    flat_for_any_products(books, members, :all_year, product => cover.has_all_year(product))
  }
}

// Flat buying is flat for any choice of products, so long as it's the same in both years.
proof fn flat_for_any_products(
  books: Books,
  members: Members,
  buyers: Buyers,
  picks: fn(ProductId) -> Bool,
) {
  require is_flat(books, members, buyers)
  claim cents_kept(books, members, buyers, :this_year, picks)
    == cents_kept(books, members, buyers, :last_year, picks)

  picked = books.purchases.map(purchase => purchase.product).filter(picks)
  prove every purchase in books.purchases {
    picked.has(purchase.product) == picks(purchase.product)
  }

  flat_for_listed_products(books, members, buyers, picked)
}

proof fn flat_for_listed_products(
  books: Books,
  members: Members,
  buyers: Buyers,
  products: [ProductId],
) {
  require is_flat(books, members, buyers)
  decreases products.size
  claim cents_kept(books, members, buyers, :this_year, each => products.has(each))
    == cents_kept(books, members, buyers, :last_year, each => products.has(each))

  last = products.last() else return
  others = products[..products.size - 1]
  flat_for_listed_products(books, members, buyers, others)
  prove every year: Year {
    cents_kept(books, members, buyers, year, each => products.has(each))
      == cents_kept(books, members, buyers, year, each => others.has(each))
        + if others.has(last) {
          0
        } else {
          cents_kept(books, members, buyers, year, each => each == last)
        }
  }
}

// What each of a StepFigures' amounts has to be, and what an entry adds to it.
import ../agreement { Agreement }
import ../calendar { Year }
import ../entry { Entry }
import ../mix { MixCondition }
import ../step_figures { StepFigures }
import ../true_up { Books }
import ./entry_figures { figure_in_entries }
import ./figures { Figure, overall_change_of }

// Names one of the figures, so that a claim can be about each of them.
pub spec type Column = volume | compared(Year) | overall_change | mix(at: Int)

// `cents` says what each Figure is. A mix that the agreement doesn't have is always zero.
pub spec fn Column.of(self, mix: [MixCondition], cents: fn(Figure) -> Int) -> Int {
  match self {
    :volume => cents(Figure { year: :this_year })
    :compared(year) => cents(Figure { year, part: :compared })
    :overall_change => overall_change_of(cents)
    :mix(at) => {
      condition = mix.get(at) else return 0
      cents(Figure { year: :this_year, part: :categories(condition.categories) })
    }
  }
}

pub spec fn column_in(entries: [Entry], column: Column, mix: [MixCondition]) -> Int {
  column.of(mix, figure => figure_in_entries(entries, figure))
}

// How a figure changes if `entry` keeps `cents` more.
pub spec fn cents_added(entry: Entry, cents: Int, column: Column, mix: [MixCondition]) -> Int {
  is_this_year = entry.period.year is :this_year
  counts = match column {
    :volume => is_this_year and entry.qualifies
    :compared(year) => entry.period.year == year and entry.is_compared
    :overall_change => entry.is_overall
    :mix(at) => is_this_year
      and entry.qualifies
      and mix.get(at) is some(condition)
      and condition.categories.has(entry.category)
  }

  if not counts { return 0 }
  if column is :overall_change and not is_this_year { -cents } else { cents }
}

pub spec fn are_figures_of(figures: StepFigures, books: Books, agreement: Agreement) -> Bool {
  figures.mix.size == agreement.mix.size and every column: Column {
    figures.cents_in(column)
      == column.of(agreement.mix, figure => { figure.in_books(books, agreement) })
  }
}

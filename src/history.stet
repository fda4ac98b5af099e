// A fact that changes on certain days, such as a product's category or a company's owner.
import time { Date }
import ./calendar { Span }

pub data Change<T> { date: Date, value: T }

// The changes are in the order they were recorded, which needn't be that of their dates.
pub type History<T> { pub readonly opening: T, pub readonly changes: List<Change<T>> = [] }
  claim every i, a in @changes {
    every j, b in @changes { i == j or a.date != b.date }
  }

pub fn History.new<T>(take opening: T) -> History<T> { History { opening } }

// Returns false if that day already has a change, since nothing would say which of the two holds.
pub fn History.record<T>(edit self, date: Date, take value: T) -> Bool {
  claim result == every change in old @changes { change.date != date }

  if @changes.any(change => change.date == date) { return false }
  @changes.push(Change { date, value })
  true
}

// A change holds from the start of its day until the next one.
pub fn History.on<T: Equal>(self, date: Date) -> read T {
  claim if every change in @changes { change.date > date } {
    result == @opening
  } else {
    any latest in @changes {
      result == latest.value
        and latest.date <= date
        and every other in @changes { other.date <= latest.date or other.date > date }
    }
  }

  var latest: Int? = none
  for at, change in @changes {
    invariant if latest is some(found) {
      0 <= found < at and @changes[found].date <= date and every other in @changes[..at] {
        other.date <= @changes[found].date or other.date > date
      }
    } else {
      every other in @changes[..at] { other.date > date }
    }

    if change.date > date { continue }
    if latest is some(found) and @changes[found].date > change.date { continue }
    latest = at
  }

  @changes[latest else return @opening].value
}

// Returns the parts of `span` in which the fact is `value`.
pub fn History.spans_as<T: Equal>(self, value: T, span: Span) -> List<Span> {
  claim every date: Date {
    (any each in result { each.has(date) }) == (span.has(date) and @on(date) == value)
  }

  var spans = List<Span>(), from = span.from
  while from < span.until {
    invariant span.from <= from <= span.until
    invariant every date: Date {
      (any each in spans { each.has(date) }) == (span.from <= date < from and @on(date) == value)
    }

    until = @next_change(from, span.until)

    if @on(from) == value { spans.push(Span { from, until }) }
    from = until
  }

  spans
}

// Returns the day of the first change after `date`, or `limit` if that's sooner.
fn History.next_change<T>(self, date: Date, limit: Date) -> Date {
  require date < limit
  claim date < result <= limit
  claim every change in @changes { not date < change.date < result }

  var next = limit
  for change in @changes {
    if date < change.date < next { next = change.date }
  }

  next
}

// The one way that the library fails: it names a record of the books, and what's wrong with it.
import json
import time { Date }
import ./agreement { Advance }
import ./mix { MixCondition }
import ./money { percent }

pub data Refusal { kind: Kind, id: Text, reason: Reason }

pub table Kind     | noun: Str {
  company          | "company"
  ownership_change | "the change of ownership of"
  category         | "category"
  product          | "product"
  reclassification | "the reclassification of"
  purchase         | "purchase"
  goods_return     | "return"
  agreement        | "agreement"
}

pub type Reason =
  | listed_twice
  | unknown(kind: Kind, id: Text)
  | same_day(Date)
  | owns_itself
  | before_purchase
  | exceeds_purchase
  | mix_not_covered(category: Text)
  | repeated_mix(MixCondition)
  | repeated_advance(Advance)
  | negative_advances
  | too_large

internal fn Refusal.new(kind: Kind, id: Str, take reason: Reason) -> Refusal {
  Refusal { kind, id, reason }
}

Refusal is Shown {
  fn text(self) -> Text { "{@kind.noun} {json.quote(@id)} {explain(@reason)}" }
}

fn explain(reason: Reason) -> Text {
  match reason {
    :listed_twice => "is listed twice"
    :unknown(kind, id) => "refers to {kind.noun} {json.quote(id)}, which isn't in the books"
    :same_day(date) => "is given twice for {date}"
    :owns_itself => "would own itself, directly or through others"
    :before_purchase => "is dated before its purchase"
    :exceeds_purchase => "takes back more than is left of its purchase"
    :mix_not_covered(category) => "asks for a share of {json.quote(category)}, but doesn't cover it"
    :repeated_mix(condition) => "lists {describe(condition)} twice"
    :repeated_advance(Advance { id: some(id), .. }) => "lists advance {json.quote(id)} twice"
    :repeated_advance(advance) =>
      "lists an advance of {advance.amount} for quarter {advance.quarter} twice."
        + " If both were paid, ids would tell them apart"
    :negative_advances => "has advances that add up to less than zero"
    :too_large => "leads to a figure that's too large to work with"
  }
}

fn describe(condition: MixCondition) -> Text {
  names = condition.categories.map(category => json.quote(Str(category))).join(", ")
  bonus = condition.bonus.map(rate => "a bonus of {percent(rate)}") else "no bonus"
  "the mix of {percent(condition.share)} in {names} with {bonus}"
}

// Whether two of the records both pass `matches`.
pub spec fn has_two<T: Exact>(records: [T], matches: fn(T) -> Bool) -> Bool {
  any i, a in records {
    matches(a) and any j, b in records { i < j and matches(b) }
  }
}

// Returns the ids of some records of one kind, or fails if two are the same.
pub fn unique_ids<T>(kind: Kind, records: [T], id_of: pure fn(T) -> Text) -> Set<Text> {
  claim if fails Refusal(refusal) {
    refusal.kind == kind
      and refusal.reason is :listed_twice
      and has_two(records, each => id_of(each) == refusal.id)
  }

  claim if succeeds { records.all_distinct(id_of) }
  claim if succeeds {
    every id: Text {
      result.has(id) == any each in records { id_of(each) == id }
    }
  }

  var ids = Set<Text>()
  for record in records {
    id = id_of(record)
    if not ids.add(id) { fail Refusal(kind, id, :listed_twice) }
  }

  ids
}

// Returns the position of the first record that has the same key as an earlier one.
pub fn find_repeat<T, K: Key + Copy + Owned>(records: [T], key_of: pure fn(T) -> K) -> Int? {
  claim if result is some(at) {
    0 <= at < records.size
      and any earlier in 0..at { key_of(records[earlier]) == key_of(records[at]) }
  } else {
    records.all_distinct(key_of)
  }

  var seen = Set<K>()
  for at, record in records {
    invariant every key: K {
      seen.has(key) == any earlier in 0..at { key_of(records[earlier]) == key }
    }

    if not seen.add(key_of(record)) { return at }
  }

  none
}

expect "{Refusal(:goods_return, "R1", :unknown(:purchase, "P 9"))}"
  == `return "R1" refers to purchase "P 9", which isn't in the books`

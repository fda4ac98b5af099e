import ./tests/samples { day, moved }

fn saws(changes: [Reclassification]) -> Catalog {
  Catalog(["tools", "garden", "clearance"], [Product { id: "saw", category: "tools" }], changes)
}

test "a reclassification holds from its day until the next, in whatever order they're listed" {
  changes = [moved("saw", "garden", "2026-03-01"), moved("saw", "clearance", "2026-09-01")]
  catalog = saws(if each(true, false) { changes.reversed() } else { copy changes[..] })
  expect catalog.category_on("saw", day("2026-02-28")) == "tools"
  expect catalog.category_on("saw", day("2026-03-01")) == "garden"
  expect catalog.category_on("saw", day("2026-08-31")) == "garden"
  expect catalog.category_on("saw", day("9999-12-31")) == "clearance"
}

test "a product can't move twice on one day" {
  expect saws([
    moved("saw", "garden", "2026-03-01"),
    moved("saw", "tools", "2026-03-01"),
  ]) fails Refusal { kind: :reclassification, id: "saw", reason: :same_day(_) }
}

test "misspelled names are refused" {
  expect saws([moved("sow", "garden", "2026-03-01")]) fails Refusal {
    reason: :unknown(:product, "sow"),
    ..,
  }

  expect saws([moved("saw", "Garden", "2026-03-01")]) fails Refusal {
    reason: :unknown(:category, "Garden"),
    ..,
  }

  expect Catalog(["tools"], [Product { id: "saw", category: "tool" }], []) fails Refusal {
    kind: :product,
    id: "saw",
    reason: :unknown(:category, "tool"),
  }
}

test "a product or a category is listed once" {
  saw = Product { id: "saw", category: "tools" }
  expect Catalog(["tools"], [saw, saw], []) fails Refusal { id: "saw", reason: :listed_twice, .. }
  expect Catalog(["tools", "tools"], [], []) fails Refusal {
    id: "tools",
    reason: :listed_twice,
    ..,
  }
}

// The numbers are spread out by different amounts, so that blocks are full, sparse or missing.
test "a set of kinds agrees with a plain list" (some_picks: List<u8>, other_picks: List<u8>) {
  spread = each(1, 21, 1000)
  first = some_picks.map(pick => Size(Int(pick) * spread))
  second = other_picks.map(pick => Size(Int(pick) * spread))
  both = Set.of(first.filter(kind => second.has(kind))).keys().sorted()

  set = KindSet.of(first)
  expect set.count() == Set.of(first).size
  expect second.all(kind => set.has(kind) == first.has(kind))
  expect set.shared_with(KindSet.of(second)) == both
  expect set.overlaps(KindSet.of(second)) == not both.is_empty()
}

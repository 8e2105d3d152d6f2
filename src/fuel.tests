fn entries(quantities: [Int]) -> List<Entry> {
  quantities.map(fuel_kg => Entry { fuel_kg, arm_mm: 0 })
}

test "a table needs two entries, and rising quantities" {
  expect Table.new(entries([5])) fails :too_few_entries
  expect Table.new(entries([0, 9, 5])) fails :out_of_order(Entry { fuel_kg: 5, .. })
  expect Table.new(entries([0, 9, 9])) fails :out_of_order(Entry { fuel_kg: 9, .. })
}

test "each quantity finds its leg" {
  fuel = Table.new(entries([2, 5, 9]))
  expect [2, 4, 5, 9].map(kg => fuel.leg_from(kg).low_kg) == [2, 2, 5, 5]
}

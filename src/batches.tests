test "batches have every item once, in order" (sizes: List<u32>) {
  items = sizes + List.filled(each(0, 2_000), 1)
  found = split(items, size => size)
  expect found.flat_map(batch => copy batch) == items
  expect found.all(batch => 1 <= batch.size <= max_batch_size)
}

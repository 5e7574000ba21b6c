test "newcomers that queue get the same room as they do in the layout" (drawn: List<(u8, u8, u8)>) {
  unsorted = List.filled_by(drawn.size, finding => {
    (position, length, words) = drawn[finding]
    start = u32(position % 32)
    Tenant { finding, start, end: start + 1 + length % 16, words: 1 + words % 3 }
  })

  tenants = unsorted.sorted_by(tenant => tenant.start)
  for max_words in u32(0)..16 {
    var expected = List<Tenant>()
    _ = layout.lay_out(tenants, max_words) catch crowded { expected = crowded.left_out }
    expect left_out_by_rank(tenants, List.filled(tenants.size, Rank.newcomer), max_words)
      == expected
  }
}

test "the selected bytes are squeezed together, and spread out again" (mask: u64, other: u64) {
  chosen = each(mask, ~mask, mask *% 0x9e37_79b9_7f4a_7c15, (mask *% 0x9e37_79b9_7f4a_7c15) & other)
  row = row_of(k => u8(k + 1))
  out = squeeze(row, chosen)

  expected = row.filter(byte => (chosen >> Int(byte - 1)) & 1 == 1)
  expect out[..expected.size] == expected
  expect spread(out, chosen) == row_of(k => if (chosen >> k) & 1 == 1 { row[k] } else { 0 })
}

fn expect_close_margin(wind: F64, limit: F64) {
  extra = spare_wind(wind, limit)
  expect wind + extra <= limit
  expect max(0.0, (limit - wind).nextafter(0.0)) <= extra <= limit - wind
}

// These are the bits of each float that's finite and not negative.
type FloatBits = u64 where it < 0x7ff0_0000_0000_0000

test "any margin is within one step of the difference" (a: FloatBits, b: FloatBits, share: u16) {
  limit = F64.from_bits(max(a, b))
  expect_close_margin(F64.from_bits(min(a, b)), limit)
  expect_close_margin(limit * (F64(share) / 65535.0), limit)
}

test "margins at the ends of the floats" {
  limit = each(F64.from_bits(1), F64.from_bits(1 << 52), 1.0, F64.max_value())
  for thousandths in 0..=1000 {
    expect_close_margin(limit * (F64(thousandths) / 1000.0), limit)
  }
}

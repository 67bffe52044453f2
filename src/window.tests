expect parse_size("1") == 1
expect parse_size("1000000000") == 1_000_000_000
expect parse_size("{"0".repeat(40)}12") == 12

test "a size is only decimal digits, from 1 to a billion" {
  expect parse_size(
    each(
      "",
      "0",
      "1000000001",
      "18446744073709551617",
      "+5",
      "-5",
      "5.0",
      "1e3",
      "1_0",
      "0x5",
      " 5",
    )
  ) is none
}

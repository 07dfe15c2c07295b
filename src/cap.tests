fn bytes_in(text: Str) -> Int? { Cap.read(text)?.bytes }

expect bytes_in(each("0", "0K", "0t", "000")) == 0
expect bytes_in(each("12", "012", "0000000000000000000000012")) == 12
expect bytes_in(each("1K", "1k")) == 1024
expect bytes_in(each("3M", "3m")) == 3_145_728
expect bytes_in(each("2G", "2g")) == 2_147_483_648
expect bytes_in(each("5T", "5t")) == 5_497_558_138_880

expect bytes_in(each("", "K", "1.5G", "1.0", "2GB", "2Gi", "2B", "1P", "1KK", "K1")) is none
expect bytes_in(each("-1", "-0", "-1K", "+1", " 1", "1 ", "1 K", "1\n", "1_000", "1,000")) is none
expect bytes_in(each("1e3", "0x10", "１", "1\u{212A}")) is none

// In each unit, the last size that's below 2^63, and the first that isn't.
expect bytes_in("9223372036854775807") == 9_223_372_036_854_775_807
expect bytes_in("9007199254740991K") == 9_223_372_036_854_774_784
expect bytes_in("8796093022207M") == 9_223_372_036_853_727_232
expect bytes_in("8589934591G") == 9_223_372_035_781_033_984
expect bytes_in("8388607T") == 9_223_370_937_343_148_032
expect bytes_in(each("9223372036854775808", "9007199254740992K", "8796093022208M")) is none
expect bytes_in(each("8589934592G", "8388608T")) is none

// These would wrap around to 0.
expect bytes_in(each("18446744073709551616", "16777216T")) is none

test "a cap is read back as it's shown" (cap: Cap) { expect Cap.read("{cap}") == cap }

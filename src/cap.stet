// The most that the copy of the input may hold, as the user writes it.

pub type ByteCount = Int where it >= 0

pub data Cap { bytes: ByteCount }

pub Cap is Shown {
  fn text(self) -> Text { "{@bytes}" }
}

// `settings.SizeBase.parse_size` won't do, since it also takes sizes such as 1.5G and 2GB.
pub Cap is FromText {
  misfit = "must be a whole number that may end in K, M, G or T, and be below 2^63 bytes"

  fn read(text: Str) -> Cap? {
    // It's accepted if and only if it's a size below 2^63, and then it means just that size.
    claim (result is not none) == (size_written(text) is some(size) and size < 1 << 63)
    claim if result is some(cap) { size_written(text) == cap.bytes }

    unit = unit_of(try text.bytes.last())
    digits = if unit is none { text.bytes } else { text.bytes[..text.size - 1] }
    count = try digits.parse_digits(10)
    Cap { bytes: try count.checked_mul(unit else 1) }
  }
}

spec fn size_written(text: [u8]) -> Int? {
  if text.parse_digits(10) is some(count) { return count }

  letter = try text.last()
  count = try text[..text.size - 1].parse_digits(10)
  match letter {
    'K' | 'k' => count * 1024
    'M' | 'm' => count * 1024 * 1024
    'G' | 'g' => count * 1024 * 1024 * 1024
    'T' | 't' => count * 1024 * 1024 * 1024 * 1024
    else => none
  }
}

table unit_of(letter: u8) -> ByteCount? {
  'K' or 'k' => 1 << 10
  'M' or 'm' => 1 << 20
  'G' or 'g' => 1 << 30
  'T' or 't' => 1 << 40
  else       => none
}

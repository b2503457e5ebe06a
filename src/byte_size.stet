// An amount of data, as it's written on the command line and in reports.

import settings

pub data ByteSize { bytes: Int } where bytes >= 0

const units: List<Text> = ["B", "KiB", "MiB", "GiB", "TiB"]

// Uses the largest unit that's exact, so that no digit is lost.
pub ByteSize is Shown {
  fn text(self) -> Text {
    var amount = @bytes, unit = 0
    while amount > 0 and amount % 1024 == 0 and unit < units.size - 1 {
      amount /= 1024
      unit += 1
    }

    "{amount} {units[unit]}"
  }
}

// Uses the largest unit that there's a whole one of, which is easier to read than the exact amount.
pub fn ByteSize.rounded(self) -> Text {
  var amount = F64(@bytes), unit = 0
  while amount >= 1024.0 and unit < units.size - 1 {
    amount /= 1024.0
    unit += 1
  }

  "{amount.to_fixed(1).trim_suffix(".0")} {units[unit]}"
}

pub ByteSize is FromText {
  misfit = "expected a size, such as 4096, 64K or 1.5G"

  fn read(text: Str) -> ByteSize? {
    ByteSize { bytes: try settings.SizeBase.binary.parse_size(text) }
  }
}

expect ByteSize.read("1.5M") == ByteSize { bytes: 1_572_864 }
expect "{ByteSize { bytes: 1_572_864 }}" == "1536 KiB"
expect ByteSize { bytes: 213_086_208 }.rounded() == "203.2 MiB"
expect ByteSize { bytes: 1020 }.rounded() == "1020 B"
expect ByteSize.read("-1") is none

test "a size reads back from its text" (amount: u32, unit: u8) {
  size = ByteSize { bytes: Int(amount) << (unit % 31) }
  expect ByteSize.read("{size}") == size
}

pub type SevenDigits = Int where 0 <= it <= 9_999_999

// A number in Jordan, which is a mobile or one of Amman's landlines.
pub data Line { is_mobile: Bool, rest: SevenDigits }

pub table Prefix | text: Str {
  local          | "0"
  plus           | "+962 "
  zeros          | "00962"
  bare           | "962"
  both           | "+962 (0)"
}

pub table Gap | text: Str {
  nothing     | ""
  space       | " "
  dash        | "-"
  slash       | "/"
}

// One of the ways in which people write a number.
pub data Spelling { prefix: Prefix, gap: Gap, is_arabic: Bool }

pub fn Line.written(self, spelling: Spelling) -> Text {
  (area, rest, gap) = (if @is_mobile { "79" } else { "6" }, @rest.zero_pad(7), spelling.gap.text)
  var text = "{spelling.prefix.text}{area}{gap}{rest[..3]}{gap}{rest[3..]}"
  if spelling.is_arabic {
    for digit in 0..10 { text = text.replace("{digit}", "{Char(Int('٠') + digit)}") }
  }

  text
}

test "a number is dialed however it's written, and whatever follows it" (
  line: Line,
  spelling: Spelling,
) {
  local = line.written(Spelling { prefix: :local, gap: :nothing, is_arabic: false })
  for more in ["", " / 0785550199", " 0785550199", " after 5"] {
    called = dialed("{line.written(spelling)}{more}")
    expect called == local or called == "00962{local[1..]}"
  }
}

// A phone number as it's dialed: its digits, in ASCII, with 00 for a plus. It's saved as it was
// typed, which may be with spaces or with an Arabic keyboard's digits.
pub fn dialed(typed: Str) -> Text {
  var digits = ""
  for char in typed.chars {
    match char {
      '0'..='9' => digits.push_char(char)
      '٠'..='٩' => digits.add("{Int(char) - Int('٠')}")
      '+' => digits.add("00")
      else => {}
    }
  }

  digits
}

expect dialed("+962 (79) 555-0101") == "00962795550101"
expect dialed("٠٧٩ ٥٥٥ ٠١٠١") == "0795550101"
expect dialed("0795550101 / 0785550199") == "0795550101"

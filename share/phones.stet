// A phone field is saved as it was typed, which may be with punctuation, with an Arabic keyboard's
// digits, with or without Jordan's code, and with a second number.
import unicode

const jordan = "00962"

// What to dial for the field's first number.
pub fn dialed(typed: Str) -> Text { numbers_in(typed).first() else "" }

// Whether a word of a search is part of one of the field's numbers.
pub fn mentions(typed: Str, word: Str) -> Bool {
  for char in word.chars {
    if unicode.is_letter(char) { return false }
  }

  part = dialed(word)
  numbers_in(typed).any(number => match without_prefix(number) {
    some(rest) => "0{rest} {jordan}{rest}".contains(part)
    none => number.contains(part)
  })
}

// The field's groups of digits, and what's between them, in the order typed.
pub fn parts(typed: Str) -> List<Text> {
  var found = List<Text>(), was_digit: Bool? = none
  for char in typed.chars {
    if was_digit != unicode.is_digit(char) { found.push("") }
    found[found.size - 1].push_char(char)
    was_digit = unicode.is_digit(char)
  }

  found
}

// Whether a browser might reverse its groups, as it does if they're Arabic or follow Arabic words.
pub fn may_be_reversed(typed: Str) -> Bool {
  var is_ascii = true
  for char in typed.chars {
    if Int(char) > 127 { is_ascii = false }
    if unicode.is_digit(char) and not is_ascii { return true }
  }

  false
}

// Each is in ASCII digits, with 00 for a plus. A space or a slash may be inside a number or between
// two, so it only ends one that's complete.
fn numbers_in(typed: Str) -> List<Text> {
  var numbers = List<Text>(), digits = ""
  for char in "{typed} ".chars {
    match char {
      '0'..='9' => digits.push_char(char)
      '٠'..='٩' => digits.add("{Int(char) - Int('٠')}")
      else => {
        if without_prefix(digits) is some(rest) {
          numbers.push(if digits == "0{rest}" { "0{rest}" } else { "{jordan}{rest}" })
          digits.clear()
        }

        if char == '+' { digits.add("00") }
      }
    }
  }

  if not digits.is_empty() { numbers.push(digits) }
  numbers
}

// What follows the 0 or the country's code, if this is a whole number in Jordan.
fn without_prefix(digits: Str) -> Text? {
  for prefix in ["009620", "00962", "9620", "962", "0"] {
    rest = digits.strip_prefix(prefix) else continue
    is_mobile = rest.size == 9 and rest[0] == '7'
    is_landline = rest.size == 8 and rest[0] is '2'..='6'
    if is_mobile or is_landline { return Text(rest) }
  }

  none
}

expect dialed("+962 (79) 555-0101") == "00962795550101"
expect dialed("٠٧٩ ٥٥٥ ٠١٠١") == "0795550101"
expect dialed("0795550101 / 0785550199") == "0795550101"
expect dialed("+966 50 123 4567") == "00966501234567"
expect mentions("0795550101 / 0785550199", "+962785550199")
expect not mentions("0795550101", "5b")
expect parts("+٩٦٢ 79 بعد 5") == ["+", "٩٦٢", " ", "79", " بعد ", "5"]
expect may_be_reversed("٠٧٩ ٥٥٥") and may_be_reversed("بيت 079 555")
expect not may_be_reversed("079 555 0101 بعد الخامسة")

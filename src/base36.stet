// Numbers in a fixed count of digits, 0 to 9 and A to Z.

// Returns how many digits this number needs.
pub fn width(number: Size) -> Size {
  var digits = 1, left = number
  while left >= 36 {
    left /= 36
    digits += 1
  }

  digits
}

// Small letters aren't digits, so that a number has only one spelling.
fn digit_value(character: u8) -> Int? {
  match character {
    '0'..='9' => Int(character - '0')
    'A'..='Z' => Int(character - 'A') + 10
    else => none
  }
}

// Returns none if there's anything but digits, or if the number is above `largest`.
pub fn parse(digits: [u8], largest: Size) -> Size? {
  var number = 0
  for character in digits {
    number = number * 36 + try digit_value(character)
    if number > largest { return none }
  }

  number
}

fn digit(value: Int) -> u8 {
  require 0 <= value < 36

  if value < 10 { '0' + u8(value) } else { 'A' + u8(value - 10) }
}

// Returns the number's last `count` digits, padded with zeros.
pub fn format(number: Size, count: Size) -> List<u8> {
  if count == 0 { return [] }
  var digits = format(number / 36, count - 1)
  digits.push(digit(number % 36))
  digits
}

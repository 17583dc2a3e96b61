// Numbers in a fixed count of digits, 0 to 9 and A to Z.

// Returns how many digits this number needs.
pub fn width(number: Size) -> Size {
  var digits = 1, left = number
  while left >= 36 {
    left /= 36
    digits += 1
  }

  digits
}

// Small letters aren't digits, so that a number has only one spelling.
fn digit_value(character: u8) -> Int? {
  match character {
    '0'..='9' => Int(character - '0')
    'A'..='Z' => Int(character - 'A') + 10
    else => none
  }
}

// Returns none if there's anything but digits, or if the number is above `largest`.
pub fn parse(digits: [u8], largest: Size) -> Size? {
  var number = 0
  for digit in digits {
    number = number * 36 + try digit_value(digit)
    if number > largest { return none }
  }

  number
}

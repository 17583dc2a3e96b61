// Numbers in a fixed count of digits, 0 to 9 and A to Z.

pub spec fn digits_of(number: Int, count: Int) -> [u8] {
  claim result.size == max(count, 0) and are_digits(result)

  if count <= 0 { return [] }
  last = number.floor_mod(36)
  digits_of(number.floor_div(36), count - 1) + [u8(if last < 10 { 48 + last } else { 55 + last })]
}

pub spec fn value_of(digits: [u8]) -> Int {
  last = digits.last() else return 0
  value_of(digits[..digits.size - 1]) * 36 + if last <= '9' { last - 48 } else { last - 55 }
}

pub spec fn are_digits(characters: [u8]) -> Bool {
  every character in characters { character is '0'..='9' | 'A'..='Z' }
}

// The fewest digits that can hold this number.
pub spec fn digits_needed(number: Int) -> Int {
  claim result >= 1 and number < 36.power(result)
  claim result == 1 or 36.power(result - 1) <= number

  if number < 36 { 1 } else { digits_needed(number / 36) + 1 }
}

pub fn width(number: Size) -> Size {
  claim result == digits_needed(number)

  var digits = 1, left = number
  while left >= 36 {
    left /= 36
    digits += 1
  }

  digits
}

// Small letters aren't digits, so that a number has only one spelling.
fn digit_value(character: u8) -> Int? {
  match character {
    '0'..='9' => Int(character - '0')
    'A'..='Z' => Int(character - 'A') + 10
    else => none
  }
}

pub proof fn digits_read_back(number: Int, count: Int) {
  require count >= 0, 0 <= number < 36.power(count)
  decreases count

  claim value_of(digits_of(number, count)) == number

  if count > 0 { digits_read_back(number / 36, count - 1) }
}

// Returns none if there's anything but digits, or if the number is above `largest`.
pub fn parse(digits: [u8], largest: Size) -> Size? {
  claim if result is some(number) {
    number <= largest and digits_of(number, digits.size) == digits
  }

  claim if result is some(number) { number == value_of(digits) }
  claim (result is not none) == (are_digits(digits) and value_of(digits) <= largest)

  var number = 0
  for character in digits {
    number = number * 36 + try digit_value(character)
    if number > largest { return none }
  }

  number
}

fn digit(value: Int) -> u8 {
  require 0 <= value < 36

  if value < 10 { '0' + u8(value) } else { 'A' + u8(value - 10) }
}

// Returns the number's last `count` digits, padded with zeros.
pub fn format(number: Size, count: Size) -> List<u8> {
  claim result == digits_of(number, count)

  var digits = List.filled(count, u8('0')), left = number
  for at in reverse 0..count {
    invariant digits_of(left, at) + digits[at..] == digits_of(number, count)

    digits[at] = digit(left % 36)
    left /= 36
  }

  digits
}

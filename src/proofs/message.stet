// Proves that cutting a message at its spaces gives back the fields that it was written from.
part of message

proof fn header_reads_back(text: Str, header: Header, rest: [u8]) {
  require text == spell_header(header) + rest
  require header.label.code.size == 6, base36.are_digits(header.label.code)

  claim parse_header(text) is some((found, after)) and found == header and after == rest

  label = header.label
  numbers = decimal(header.part) + "/" + decimal(label.part_count)
  after_edition = label.code + " " + (numbers + " " + rest)
  prove text == "WP" + (decimal(label.edition) + " " + after_edition)
  cut_join(decimal(label.edition), ' ', after_edition)
  cut_join(label.code, ' ', numbers + " " + rest)
  cut_join(numbers, ' ', rest)
  cut_join(decimal(header.part), '/', decimal(label.part_count))
  decimal_back(label.edition)
  decimal_back(header.part)
  decimal_back(label.part_count)
}

proof fn last_space_is_before_the_check(characters: [u8], check: [u8]) {
  require check.size == 3, base36.are_digits(check)

  claim (characters + " " + check).find_last(' ') == characters.size
}

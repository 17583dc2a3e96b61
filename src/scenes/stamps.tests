// Times as a gateway might write them. Those with the same rank are equal, and the last rank is for
// what isn't a time.
pub table Stamp  | cell: Str               | rank: Int {
  last_year      | "2026-12-31T23:59:59"   | 0
  midnight       | "2027-01-04T00:00"      | 1
  morning        | "2027-01-04T09:12"      | 2
  with_seconds   | "2027-01-04 09:12:00"   | 2
  padded         | "  2027-01-04 09:12 "   | 2
  a_second_later | "2027-01-04 09:12:01"   | 3
  afternoon      | "2027-01-04 15:00"      | 4
  leap_day       | "2028-02-29T00:00"      | 5
  far_ahead      | "9999-12-31T23:59:59"   | 6
  blank          | ""                      | 7
  day_alone      | "2027-01-04"            | 7
  no_such_day    | "2027-02-29T09:12"      | 7
  no_such_hour   | "2027-01-04T24:00"      | 7
  no_such_minute | "2027-01-04T09:60"      | 7
  no_such_second | "2027-01-04T23:59:60"   | 7
  short_hour     | "2027-01-04T9:12"       | 7
  signed_hour    | "2027-01-04T+9:12"      | 7
  small_t        | "2027-01-04t09:12"      | 7
  two_spaces     | "2027-01-04  09:12"     | 7
  fraction       | "2027-01-04T09:12:00.0" | 7
  zoned          | "2027-01-04T09:12Z"     | 7
  not_ascii      | "2027-01-0é09:12"       | 7
}

// The order in which `visits` lists the surveys.
import ./selection { Judged }
import ./visit { Reading }

pub fn by_well_and_date(take judged: List<Judged>) -> List<Judged> {
  // No survey is dropped or repeated, and those that tie stay in the table's order.
  claim is_permutation(result, old judged)
  claim result.sorted(is_listed_before) and keeps_ties(result, old judged, is_listed_before)

  judged.sort_by(each => (rank(each.visit.well), rank(each.visit.day)))
  judged
}

// Readings without an answer tie, after all those with one.
fn rank(reading: Reading) -> (Bool, Int) {
  if reading is :answered(number) { (false, number) } else { (true, 0) }
}

spec fn is_below(a: Reading, b: Reading) -> Bool {
  :answered(number) = a else return false
  if b is :answered(other) { number < other } else { true }
}

spec fn is_listed_before(a: Judged, b: Judged) -> Bool {
  if is_below(a.visit.well, b.visit.well) { return true }
  not is_below(b.visit.well, a.visit.well) and is_below(a.visit.day, b.visit.day)
}

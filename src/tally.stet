// Counts what became of one question, over many surveys.
import ./answers { Answer }

pub type Percent = Decimal(1)

// `chosen` has a count for each option, and is empty if the question isn't a choice.
pub type Tally {
  pub readonly chosen: List<Size>,
  pub readonly answered: Size = 0,
  pub readonly refused: Size = 0,
  pub readonly skipped: Size = 0,
  pub readonly lost: Size = 0,
}
  // The options share out the answers, and nothing else.
  claim @chosen.is_empty() or @chosen.sum() == @answered

pub spec fn Tally.counts(self, answers: [Answer]) -> Bool {
  @answered == answers.count(answer => answer is :answered(_))
    and @refused == answers.count(answer => answer is :refused)
    and @skipped == answers.count(answer => answer is :skipped)
    and @lost == answers.count(answer => answer is :lost)
    and every option, count in @chosen {
      count == answers.count(answer => answer is :answered(value) and value.code == option)
    }
}

pub fn Tally.new(option_count: Size) -> Tally {
  claim result.answered == result.refused == result.skipped == result.lost == 0
  claim result.chosen.size == option_count and result.counts([])

  Tally { chosen: List.filled(option_count, 0) }
}

pub fn Tally.add(edit self, answer: Answer) {
  // Each status is counted as itself, and as no other.
  claim @answered == old @answered + if answer is :answered(_) { 1 } else { 0 }
  claim @refused == old @refused + if answer is :refused { 1 } else { 0 }
  claim @skipped == old @skipped + if answer is :skipped { 1 } else { 0 }
  claim @lost == old @lost + if answer is :lost { 1 } else { 0 }
  claim @chosen.size == (old @chosen).size
  claim every option, count in @chosen {
    count
      == (old @chosen)[option]
        + if answer is :answered(value) and value.code == option { 1 } else { 0 }
  }

  // Refusing, skipping or losing a question can't move a rate.
  claim if answer is not :answered(_) {
    every option in 0..@chosen.size { @rate(option) == (old self).rate(option) }
  }

  match answer {
    :answered(value) => {
      @answered += 1
      if not @chosen.is_empty() { @chosen[value.code] += 1 }
    }
    :refused => @refused += 1
    :skipped => @skipped += 1
    :lost => @lost += 1
  }
}

// A share in tenths of a percent, with a half rounded up.
pub spec fn tenths_of(count: Int, total: Int) -> Int {
  require total > 0

  (count * 1000).floor_div(total) + if 2 * (count * 1000).floor_mod(total) >= total { 1 } else { 0 }
}

// Returns the share of the answers that chose this option, with a half rounded up. A question that
// nobody answered has no rate, which isn't the same as 0%.
pub fn Tally.rate(self, option: Size) -> Percent? {
  require option < @chosen.size

  claim (result is none) == (@answered == 0)

  // It's within half a tenth of a percent of the exact share.
  claim if result is some(percent) {
    -@answered < 2 * (percent.units * @answered - 1000 * @chosen[option]) <= @answered
  }

  claim if result is some(percent) { 0 <= percent.units <= 1000 }
  claim if result is some(percent) { percent.units == tenths_of(@chosen[option], @answered) }

  if @answered == 0 { return none }
  Percent.units(Int((i128(@chosen[option]) * 2000 + @answered) / (@answered * 2)))
}

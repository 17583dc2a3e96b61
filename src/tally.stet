// Counts what became of one question, over many surveys.
import ./answers { Answer }

pub type Percent = Decimal(1)

// `chosen` has a count for each option, and is empty if the question isn't a choice.
pub type Tally {
  pub readonly chosen: List<Size>,
  pub readonly answered: Size = 0,
  pub readonly refused: Size = 0,
  pub readonly skipped: Size = 0,
  pub readonly lost: Size = 0,
}

pub fn Tally.new(option_count: Size) -> Tally { Tally { chosen: List.filled(option_count, 0) } }

pub fn Tally.add(edit self, answer: Answer) {
  match answer {
    :answered(value) => {
      @answered += 1
      if not @chosen.is_empty() { @chosen[value.code] += 1 }
    }
    :refused => @refused += 1
    :skipped => @skipped += 1
    :lost => @lost += 1
  }
}

// Returns the share of the answers that chose this option, with a half rounded up. A question that
// nobody answered has no rate, which isn't the same as 0%.
pub fn Tally.rate(self, option: Size) -> Percent? {
  if @answered == 0 { return none }
  Percent.units((@chosen[option] * 2000 + @answered) / (@answered * 2))
}

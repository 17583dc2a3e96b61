// Chooses the surveys that a report counts.
import cli
import time { Date }
import ./survey { Survey }
import ./visit { Visit }

pub data Selection {
  from: Date? = none,    // count only the surveys of this day or later
  to: Date? = none,      // count only the surveys of this day or earlier
  latest: Bool = false,  // count each well once, by its latest visit
} where not (from is some(first) and to is some(last) and first > last), "--from is after --to"

pub Selection is cli.Cli { from as "--from DATE", to as "--to DATE" }

pub type Use = outside | unplaced | older | replaced | counted

spec fn Selection.covers(self, day: Int) -> Bool {
  (if @from is some(first) { time.epoch_day(first) <= day } else { true })
    and (if @to is some(last) { day <= time.epoch_day(last) } else { true })
}

// True if this is a visit to the well on a day of the period.
spec fn Selection.finds(self, visit: Visit, well: Int) -> Bool {
  visit.well == :answered(well) and visit.day is :answered(day) and @covers(day)
}

spec fn is_later(visit: Visit, other: Visit) -> Bool {
  visit.day is :answered(day) and other.day is :answered(other_day) and day > other_day
}

// The rules as README.md gives them, with each survey set beside all the others.
spec fn Selection.use_by_rule(self, visits: [Visit], at: Int) -> Use {
  visit = visits.get(at) else return :unplaced
  if visit.day is :answered(day) and not @covers(day) { return :outside }

  needs_day = @from is not none or @to is not none or @latest
  if needs_day and visit.day is not :answered(_) { return :unplaced }
  if not @latest { return :counted }
  :answered(well) = visit.well else return :unplaced

  if any other in visits { @finds(other, well) and is_later(other, visit) } { return :older }
  if any later, other in visits { later > at and other == visit } { return :replaced }
  :counted
}

fn Selection.is_outside(self, day: Int) -> Bool {
  (@from is some(first) and day < first.day_number())
    or (@to is some(last) and day > last.day_number())
}

// The survey that stands for a well, by its position in the table.
data Standing { at: Size, day: Int }

spec fn Selection.are_standing(self, by_well: Map<Int, Standing>, visits: [Visit]) -> Bool {
  every well, standing in by_well {
    standing.at < visits.size
      and @finds(visits[standing.at], well)
      and visits[standing.at].day == :answered(standing.day)
  }
    and every at, visit in visits {
      if visit.well is :answered(well) and visit.day is :answered(day) and @covers(day) {
        by_well.get(well) is some(standing)
          and (day < standing.day or (day == standing.day and at <= standing.at))
      } else {
        true
      }
    }
}

fn standing_by_well(visits: [Visit], selection: Selection) -> Map<Int, Standing> {
  claim selection.are_standing(result, visits)

  var by_well = Map<Int, Standing>()
  for at, visit in visits {
    invariant selection.are_standing(by_well, visits[..at])

    Visit { well: :answered(well), day: :answered(day) } = visit else continue
    if selection.is_outside(day) { continue }

    // On the same day, the later survey is taken for a correction.
    if by_well.get(well) is some(standing) and standing.day > day { continue }
    by_well[well] = Standing { at, day }
  }

  by_well
}

fn Selection.use_of(self, visit: Visit, at: Size, by_well: Map<Int, Standing>) -> Use {
  if @from is none and @to is none and not @latest { return :counted }
  :answered(day) = visit.day else return :unplaced
  if @is_outside(day) { return :outside }
  if not @latest { return :counted }

  :answered(well) = visit.well else return :unplaced
  standing = by_well.get(well) else panic("a well with a visit in the period has one that stands")
  if standing.day > day { :older } else if standing.at != at { :replaced } else { :counted }
}

// Returns each visit's use. They have to be in the table's order, which settles corrections.
pub fn Selection.uses_of(self, visits: [Visit]) -> List<Use> {
  claim result.size == visits.size and every at, use in result { use == @use_by_rule(visits, at) }

  // No well that was visited in the period drops out of the count.
  claim every visit in visits {
    if @latest and visit.well is :answered(well) and @finds(visit, well) {
      any at, use in result { use is :counted and @finds(visits[at], well) }
    }
  }

  // None counts twice, or by a visit that's out of date.
  claim every at, use in result {
    if @latest and use is :counted {
      visits[at].well is :answered(well)
        and @finds(visits[at], well)
        and every other, visit in visits {
          if other != at and @finds(visit, well) {
            result[other] is not :counted and not is_later(visit, visits[at])
          }
        }
    }
  }

  by_well = if @latest { standing_by_well(visits, self) } else { Map() }
  var all = List<Use>()
  for at, visit in visits { all.push(@use_of(visit, at, by_well)) }
  all
}

// A decoded survey, and what the selection makes of it.
pub data Judged { survey: Survey, visit: Visit, use: Use }

pub fn Selection.judge(self, take surveys: List<Survey>) -> List<Judged> {
  // Each survey is judged once, in the table's order, by its own well and date.
  claim result.map(each => each.survey) == old surveys
  claim every each in result { each.visit.is_of(each.survey) }
  claim every at, each in result {
    each.use == @use_by_rule(result.map(other => other.visit), at)
  }

  visits = surveys.map(Visit.of)
  all = @uses_of(visits)
  var judged = List<Judged>()
  for at, survey in take surveys {
    judged.push(Judged { survey, visit: visits[at], use: all[at] })
  }

  judged
}

pub fn counted(take judged: List<Judged>) -> List<Survey> {
  // The counted surveys are passed on whole and in order, and nothing of the others is.
  claim result == (old judged).filter(each => each.use is :counted).map(each => each.survey)

  var surveys = List<Survey>()
  for each in take judged {
    if each.use is :counted { surveys.push(take each.survey) }
  }

  surveys
}

// Chooses the surveys that a report counts.
import cli
import time { Date }
import ./survey { Survey }
import ./visit { Visit }

pub data Selection {
  from: Date? = none,    // count only the surveys of this day or later
  to: Date? = none,      // count only the surveys of this day or earlier
  latest: Bool = false,  // count each well once, by its latest visit
} where not (from is some(first) and to is some(last) and first > last), "--from is after --to"

pub Selection is cli.Cli { from as "--from DATE", to as "--to DATE" }

pub type Use = outside | unplaced | older | replaced | counted

fn Selection.is_outside(self, day: Int) -> Bool {
  (@from is some(first) and day < first.day_number())
    or (@to is some(last) and day > last.day_number())
}

// The survey that stands for a well, by its position in the table.
data Standing { at: Size, day: Int }

fn standing_by_well(visits: [Visit], selection: Selection) -> Map<Int, Standing> {
  var by_well = Map<Int, Standing>()
  for at, visit in visits {
    Visit { well: :answered(well), day: :answered(day) } = visit else continue
    if selection.is_outside(day) { continue }

    // On the same day, the later survey is taken for a correction.
    if by_well.get(well) is some(standing) and standing.day > day { continue }
    by_well[well] = Standing { at, day }
  }

  by_well
}

fn Selection.use_of(self, visit: Visit, at: Size, by_well: Map<Int, Standing>) -> Use {
  if @from is none and @to is none and not @latest { return :counted }
  :answered(day) = visit.day else return :unplaced
  if @is_outside(day) { return :outside }
  if not @latest { return :counted }

  :answered(well) = visit.well else return :unplaced
  standing = by_well.get(well) else panic("a well with a visit in the period has one that stands")
  if standing.day > day { :older } else if standing.at != at { :replaced } else { :counted }
}

// Returns each visit's use. They have to be in the table's order, which settles corrections.
pub fn Selection.uses_of(self, visits: [Visit]) -> List<Use> {
  by_well = if @latest { standing_by_well(visits, self) } else { Map() }
  var all = List<Use>()
  for at, visit in visits { all.push(@use_of(visit, at, by_well)) }
  all
}

// A decoded survey, and what the selection makes of it.
pub data Judged { survey: Survey, visit: Visit, use: Use }

pub fn Selection.judge(self, take surveys: List<Survey>) -> List<Judged> {
  visits = surveys.map(Visit.of)
  all = @uses_of(visits)
  var judged = List<Judged>()
  for at, survey in take surveys {
    judged.push(Judged { survey, visit: visits[at], use: all[at] })
  }

  judged
}

pub fn counted(take judged: List<Judged>) -> List<Survey> {
  var surveys = List<Survey>()
  for each in take judged {
    if each.use is :counted { surveys.push(take each.survey) }
  }

  surveys
}

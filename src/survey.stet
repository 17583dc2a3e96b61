// Decodes a joined survey with the edition that it names.
import ./answers { Cell, Response, fits, is_filled_in }
import ./bundle { Bundle, SurveyId, are_all_received, characters_before_gap }
import ./edition { Edition }
import ./joining { Delivery, all_came_intact, is_joined, joins_what_was_sent, were_sent }
import ./pack { spell }
import ./unpack { a_start_is_read, a_survey_reads_back, survey_agrees, unpack }

pub type Survey {
  pub readonly id: SurveyId,
  pub readonly edition: read Edition,
  pub readonly responses: List<Response>,
  pub readonly is_complete: Bool,
}
  claim @edition.number == @id.label.edition
  claim fits(@edition.sections, @responses)

pub data NoSuchEdition {}

NoSuchEdition is Shown {
  fn text(self) -> Text { "there's no file for its edition" }
}

pub fn edition_of(bundle: Bundle, editions: [Edition]) -> read Edition {
  editions.first_where(each => each.number == bundle.id.label.edition) else fail NoSuchEdition {}
}

pub fn decode(bundle: Bundle, editions: [Edition]) -> Survey {
  claim if succeeds {
    result.id == bundle.id
      and result.edition.number == bundle.id.label.edition
      and editions.has(result.edition)
  }

  claim if succeeds {
    result.responses == unpack(result.edition, bundle.characters(), bundle.is_complete())
  }

  claim if succeeds { result.is_complete == are_all_received(bundle.slots) }
  claim (fails NoSuchEdition) == editions.all(each => each.number != bundle.id.label.edition)
  claim never panics
  claim terminates

  edition = edition_of(bundle, editions)
  is_complete = bundle.is_complete()
  responses = unpack(edition, bundle.characters(), is_complete)
  Survey { id: bundle.id, edition, responses, is_complete }
}

// From the monitor's phone to the decoded survey: whichever of its messages arrive, in any order
// and among any others, a valid survey is decoded. Each answer is the monitor's or is lost, and
// none is lost if every part came.
pub proof fn decodes_what_was_sent(
  editions: [Edition],
  edition: Edition,
  filled_in: [Response],
  deliveries: [Delivery],
  bundle: Bundle,
) {
  spec whole = spell(edition.sections, filled_in)

  require editions.has(edition),
    editions.all_distinct(each => each.number),
    edition.number == bundle.id.label.edition
  require is_filled_in(edition.sections, filled_in)
  require were_sent(bundle.id, whole, deliveries), is_joined(bundle, deliveries)

  claim survey_agrees(decode(bundle, editions).responses, filled_in)
  claim if all_came_intact(bundle.id, deliveries) {
    decode(bundle, editions).responses == filled_in
  }

  joins_what_was_sent(bundle, deliveries, whole)
  joined = characters_before_gap(bundle.slots)
  if joined == whole {
    a_survey_reads_back(edition, filled_in, joined)
  } else {
    a_start_is_read(edition, filled_in, joined)
  }
}

pub spec fn cells_in(survey: Survey) -> [Cell] {
  answers.cells_of(survey.edition.sections, survey.responses)
}

pub fn Survey.cells(self) -> List<Cell> {
  claim result == cells_in(self)

  answers.cells(@edition, @responses)
}

// True if surveys that name the same edition were read with the same one.
pub spec fn share_editions(surveys: [Survey]) -> Bool {
  every a in surveys {
    every b in surveys {
      if a.edition.number == b.edition.number { a.edition == b.edition }
    }
  }
}

// Each survey's edition is listed once, lowest number first, and no other is.
pub spec fn are_editions_of(editions: [Edition], surveys: [Survey]) -> Bool {
  editions.sorted((a, b) => a.number < b.number)
    and editions.all_distinct(edition => edition.number)
    and every survey in surveys { editions.has(survey.edition) }
    and every edition in editions {
      any survey in surveys { survey.edition == edition }
    }
}

pub fn editions_in_use(surveys: [Survey]) -> List<Edition> {
  proved require share_editions(surveys)

  claim are_editions_of(result, surveys)

  var editions = List<Edition>()
  numbers = Set.of(surveys.map(each => each.edition.number)).keys().sorted()
  prove every survey in surveys { numbers.has(survey.edition.number) }
  for at, number in numbers {
    invariant editions.size == at and every i, edition in editions {
      edition.number == numbers[i] and any survey in surveys { survey.edition == edition }
    }

    user = surveys.first_where(each => each.edition.number == number) else panic("it's in use")
    editions.push(user.edition)
  }

  editions
}

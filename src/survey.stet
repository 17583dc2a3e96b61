// Decodes a joined survey with the edition that it names.
import ./answers { Cell, Response, fits }
import ./bundle { Bundle, SurveyId }
import ./edition { Edition }
import ./unpack { unpack }

pub type Survey {
  pub readonly id: SurveyId,
  pub readonly edition: read Edition,
  pub readonly responses: List<Response>,
}
  claim @edition.number == @id.label.edition
  claim fits(@edition.sections, @responses)

pub data NoSuchEdition {}

NoSuchEdition is Shown {
  fn text(self) -> Text { "there's no file for its edition" }
}

pub fn edition_of(bundle: Bundle, editions: [Edition]) -> read Edition {
  editions.first_where(each => each.number == bundle.id.label.edition) else fail NoSuchEdition {}
}

pub fn decode(bundle: Bundle, editions: [Edition]) -> Survey {
  claim if succeeds {
    result.id == bundle.id and result.edition.number == bundle.id.label.edition
  }

  claim if succeeds {
    result.responses == unpack(result.edition, bundle.characters(), bundle.is_complete())
  }

  claim (fails NoSuchEdition) == editions.all(each => each.number != bundle.id.label.edition)

  edition = edition_of(bundle, editions)
  responses = unpack(edition, bundle.characters(), bundle.is_complete())
  Survey { id: bundle.id, edition, responses }
}

pub fn Survey.cells(self) -> List<Cell> { answers.cells(@edition, @responses) }

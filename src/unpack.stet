// Walks an edition over a survey's packed characters.
part proofs/unpack, proofs/reading_back, proofs/accepting

import ./answers {
  Answer, Branch, Response, answer_fits, branch, branch_rule, entry_count, entry_fits, fits,
  has_lost, entry_is_filled_in, is_as_asked, is_filled_in, response_is_filled_in, response_fits,
}
import ./base36
import ./edition { Edition, Question, Section, Value, allows, code_width, is_text_character }
import ./pack { spell, spell_answer, spell_entry, spell_response }

// The ways in which characters can fail to be a survey of an edition.
pub type Misfit = bad_answer(question: Text) | ends_early | runs_on

Misfit is Shown {
  fn text(self) -> Text {
    match self {
      :bad_answer(question) => "its answer to {question} isn't one that the edition allows"
      :ends_early => "it ends before the edition's last question"
      :runs_on => "it goes on after the edition's last question"
    }
  }
}

const text_characters = ascii_set_where(c => c.is_letter() or c.is_digit() or " .,-'/()?!:+".has(c))

// The characters that haven't been read yet.
type Reader { rest: [u8], has_run_out: Bool = false }
  claim if @has_run_out { @rest.is_empty() }

// Drops what's left, which is the start of the lost answer and mustn't be read as the next one.
fn Reader.run_out(edit self) -> Answer {
  @rest = []
  @has_run_out = true
  :lost
}

fn Reader.read_answer(edit self, question: Question) -> Answer {
  if @rest.first() == '*' {
    @rest = @rest[1..]
    return :refused
  }

  width = question.width()
  if @rest.size < width { return @run_out() }
  code =
    base36.parse(@rest[..width], question.largest_code) else fail Misfit.bad_answer(question.name)

  end = if question.kind is :text { width + code } else { width }
  if @rest.size < end { return @run_out() }
  text = copy @rest[width..end]
  if not text.all(c => text_characters.has(c)) { fail Misfit.bad_answer(question.name) }

  @rest = @rest[end..]
  :answered(Value { code, text })
}

fn Reader.follow(edit self, question: Question, taken: Branch) -> Answer {
  claim if succeeds { @has_run_out == (old @has_run_out or result is :lost) }
  claim if succeeds and not @has_run_out { old @rest == spell_answer(question, result) + @rest }
  claim if succeeds {
    answer_fits(question, result) and reads_answer(question, taken, old @rest, result)
  }

  claim if succeeds { @rest == after_answer(question, old @rest, result) }
  claim if fails { is_bad_answer(question, taken, old @rest) }

  match taken {
    :asked => @read_answer(question)
    :skipped => :skipped
    :unknown => @run_out()
  }
}

fn Reader.read_entry(edit self, members: [Question], responses: [Response]) -> List<Answer> {
  claim if succeeds { @has_run_out == (old @has_run_out or result.has(:lost)) }
  claim if succeeds and not @has_run_out { old @rest == spell_entry(members, result) + @rest }
  claim if succeeds {
    entry_fits(members, result) and reads_entry(members, responses, old @rest, result)
  }

  claim if succeeds { @rest == after_entry(members, old @rest, result) }
  claim if succeeds and not @has_run_out { entry_is_filled_in(members, responses, result) }
  claim if fails { has_bad_member(members, responses, old @rest) }

  var entry = List<Answer>()
  for member in members {
    invariant @rest == after_entry(members, old @rest, entry)

    entry.push(@follow(member, branch(member, responses, entry)))
  }

  entry
}

fn Reader.read_response(edit self, section: Section, responses: [Response]) -> Response {
  claim if succeeds { @has_run_out == (old @has_run_out or has_lost(result)) }
  claim if succeeds and not @has_run_out {
    old @rest == spell_response(section, result.answer, result.entries) + @rest
  }

  claim if succeeds {
    response_fits(section, result) and reads_response(section, responses, old @rest, result)
  }

  claim if succeeds { @rest == after_response(section, old @rest, result) }
  claim if succeeds and not @has_run_out { response_is_filled_in(section, responses, result) }
  claim if fails { is_bad_response(section, responses, old @rest) }

  answer = @follow(section.question, branch(section.question, responses, []))
  var entries = List<List<Answer>>()
  if section.question.kind is :group and answer is :answered(count) {
    spec after_count = @rest
    for at in 0..count.code {
      invariant entries.size == at
        and reads_entries(section.members, responses, after_count, entries)
      invariant @rest == after_entries(section.members, after_count, entries)

      entries.push(@read_entry(section.members, responses))
    }
  }

  Response { answer, entries }
}

// Returns a response for each section. If the survey isn't complete, `characters` has to be just
// those that come before its first missing part.
pub fn unpack(edition: Edition, characters: [u8], is_complete: Bool) -> List<Response> {
  claim if succeeds { fits(edition.sections, result) }
  claim if succeeds { reads_responses(edition.sections, characters, result) }

  // A complete survey has nothing lost, and one that lacks a part always shows it.
  claim if succeeds {
    is_complete == every response in result { not has_lost(response) }
  }

  // Only a valid survey is accepted as complete.
  claim if succeeds and is_complete { is_filled_in(edition.sections, result) }

  // A complete survey repacks to its original characters, since `pack` is proved to return this
  // spelling of any responses that fit.
  claim if succeeds and is_complete { spell(edition.sections, result) == characters }

  // It only fails if the characters show why, and `a_survey_reads_back` and `a_start_is_read` prove
  // that a valid survey's never do.
  claim if fails {
    has_bad_response(edition.sections, characters)
      or ends_wrongly(edition.sections, characters, is_complete)
  }

  claim never panics
  claim terminates

  var reader = Reader { rest: characters }, responses = List<Response>()
  for at, section in edition.sections {
    invariant responses.size == at and reads_responses(edition.sections, characters, responses)
    invariant reader.rest == after_responses(edition.sections, characters, responses)
    invariant reader.has_run_out == any response in responses { has_lost(response) }
    invariant if not reader.has_run_out {
      characters == spell(edition.sections, responses) + reader.rest
    }

    invariant if not reader.has_run_out { is_filled_in(edition.sections[..at], responses) }

    responses.push(reader.read_response(section, responses))
  }

  if is_complete and reader.has_run_out { fail Misfit.ends_early }
  if not reader.rest.is_empty() { fail Misfit.runs_on }
  if not is_complete and not reader.has_run_out { fail Misfit.runs_on }
  responses
}

spec fn agrees(shown: Answer, truth: Answer) -> Bool { shown is :lost or shown == truth }

spec fn entry_agrees(shown: [Answer], truth: [Answer]) -> Bool {
  shown.size == truth.size and every at, answer in shown { agrees(answer, truth[at]) }
}

spec fn response_agrees(shown: Response, truth: Response) -> Bool {
  if shown.answer is :lost { return shown.entries.is_empty() }
  shown.answer == truth.answer
    and shown.entries.size == truth.entries.size
    and every at, entry in shown.entries { entry_agrees(entry, truth.entries[at]) }
}

pub spec fn survey_agrees(shown: [Response], truth: [Response]) -> Bool {
  shown.size == truth.size and every at, response in shown { response_agrees(response, truth[at]) }
}

// Whatever the missing parts turn out to hold, each answer, refusal and skip that was shown without
// them is just what the whole survey says.
pub proof fn nothing_is_guessed(edition: Edition, start: [u8], whole: [u8]) {
  require start.is_prefix_of(whole)

  claim if unpack(edition, start, false) returns shown {
    if unpack(edition, whole, true) returns truth { survey_agrees(shown, truth) }
  }

  if unpack(edition, start, false) returns shown {
    if unpack(edition, whole, true) returns truth {
      responses_are_not_guessed(edition.sections, start, whole, shown, truth)
    }
  }
}

// A valid survey is never refused, and is read as it was filled in.
pub proof fn a_survey_reads_back(edition: Edition, filled_in: [Response], characters: [u8]) {
  require is_filled_in(edition.sections, filled_in),
    characters == spell(edition.sections, filled_in)

  claim unpack(edition, characters, true) == filled_in

  responses_read_back(edition.sections, filled_in, [])
  survey_is_not_refused(edition.sections, characters, filled_in)
  if unpack(edition, characters, true) returns shown {
    responses_are_not_guessed(edition.sections, characters, characters, shown, filled_in)
  }
}

// Nor is the start of one refused, wherever it's cut.
pub proof fn a_start_is_read(edition: Edition, filled_in: [Response], start: [u8]) {
  spec whole = spell(edition.sections, filled_in)

  require is_filled_in(edition.sections, filled_in), start.is_prefix_of(whole), start != whole

  claim survey_agrees(unpack(edition, start, false), filled_in)

  responses_read_back(edition.sections, filled_in, [])
  survey_is_not_refused(edition.sections, start, filled_in)
  if unpack(edition, start, false) returns shown {
    responses_are_not_guessed(edition.sections, start, whole, shown, filled_in)
  }
}

// Walks an edition over a survey's packed characters.
import ./answers { Answer, Branch, Response, branch, has_lost }
import ./base36
import ./edition { Edition, Question, Section, Value }
import ./pack { pack, spell, spell_answer, spell_entry, spell_response }

// The ways in which characters can fail to be a survey of an edition.
pub type Misfit = bad_answer(question: Text) | ends_early | runs_on

Misfit is Shown {
  fn text(self) -> Text {
    match self {
      :bad_answer(question) => "its answer to {question} isn't one that the edition allows"
      :ends_early => "it ends before the edition's last question"
      :runs_on => "it goes on after the edition's last question"
    }
  }
}

const text_characters = ascii_set_where(c => c.is_letter() or c.is_digit() or " .,-'/()?!:+".has(c))

// The characters that haven't been read yet.
type Reader { rest: [u8], has_run_out: Bool = false }

// Drops what's left, which is the start of the lost answer and mustn't be read as the next one.
fn Reader.run_out(edit self) -> Answer {
  @rest = []
  @has_run_out = true
  :lost
}

fn Reader.read_answer(edit self, question: Question) -> Answer {
  if @rest.first() == '*' {
    @rest = @rest[1..]
    return :refused
  }

  width = question.width()
  if @rest.size < width { return @run_out() }
  code =
    base36.parse(@rest[..width], question.largest_code) else fail Misfit.bad_answer(question.name)

  end = if question.kind is :text { width + code } else { width }
  if @rest.size < end { return @run_out() }
  text = copy @rest[width..end]
  if not text.all(c => text_characters.has(c)) { fail Misfit.bad_answer(question.name) }

  @rest = @rest[end..]
  :answered(Value { code, text })
}

fn Reader.follow(edit self, question: Question, taken: Branch) -> Answer {
  claim if succeeds { @has_run_out == (old @has_run_out or result is :lost) }
  claim if succeeds and not @has_run_out { old @rest == spell_answer(question, result) + @rest }

  match taken {
    :asked => @read_answer(question)
    :skipped => :skipped
    :unknown => @run_out()
  }
}

fn Reader.read_entry(edit self, members: [Question], responses: [Response]) -> List<Answer> {
  claim if succeeds { @has_run_out == (old @has_run_out or result.has(:lost)) }
  claim if succeeds and not @has_run_out { old @rest == spell_entry(members, result) + @rest }

  var entry = List<Answer>()
  for at, member in members {
    invariant entry.size == at and @has_run_out == (old @has_run_out or entry.has(:lost))
    invariant if not @has_run_out { old @rest == spell_entry(members, entry) + @rest }

    entry.push(@follow(member, branch(member, responses, entry)))
  }

  entry
}

fn Reader.read_response(edit self, section: Section, responses: [Response]) -> Response {
  claim if succeeds { @has_run_out == (old @has_run_out or has_lost(result)) }
  claim if succeeds and not @has_run_out {
    old @rest == spell_response(section, result.answer, result.entries) + @rest
  }

  answer = @follow(section.question, branch(section.question, responses, []))
  var entries = List<List<Answer>>()
  if section.question.kind is :group and answer is :answered(count) {
    for _ in 0..count.code {
      invariant @has_run_out == (old @has_run_out or any entry in entries { entry.has(:lost) })
      invariant if not @has_run_out {
        old @rest == spell_response(section, answer, entries) + @rest
      }

      entries.push(@read_entry(section.members, responses))
    }
  }

  Response { answer, entries }
}

// Returns a response for each section. If the survey isn't complete, `characters` has to be just
// those that come before its first missing part.
pub fn unpack(edition: Edition, characters: [u8], is_complete: Bool) -> List<Response> {
  // A complete survey has nothing lost, and one that lacks a part always shows it.
  claim if succeeds {
    is_complete == every response in result { not has_lost(response) }
  }

  // A complete survey repacks to its original characters.
  claim if succeeds and is_complete {
    if pack(edition, result) returns packed { packed == characters }
  }

  var reader = Reader { rest: characters }, responses = List<Response>()
  for at, section in edition.sections {
    invariant responses.size == at
    invariant reader.has_run_out == any response in responses { has_lost(response) }
    invariant if not reader.has_run_out {
      characters == spell(edition.sections, responses) + reader.rest
    }

    responses.push(reader.read_response(section, responses))
  }

  if is_complete and reader.has_run_out { fail Misfit.ends_early }
  if not reader.rest.is_empty() { fail Misfit.runs_on }
  if not is_complete and not reader.has_run_out { fail Misfit.runs_on }
  responses
}

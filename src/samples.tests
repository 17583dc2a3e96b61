// The editions that come with the project, for the other tests.
import ./edition { Edition }
import ./edition_file

pub const first_json: Str = embed "../editions/1.json"
pub const second_json: Str = embed "../editions/2.json"

pub fn first() -> Edition {
  edition_file.parse(first_json) catch e { panic("{e.message}") }
}

pub fn second() -> Edition {
  edition_file.parse(second_json) catch e { panic("{e.message}") }
}

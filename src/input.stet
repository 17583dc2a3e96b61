// Reads the files that a command names: its inboxes, and its folder of editions.
import cli
import io
import ./arrival { Arrival, in_order_received }
import ./bundle { Bundle }
import ./edition { Edition }
import ./edition_file
import ./inbox
import ./joining
import ./warnings { warn_of_conflicts, warn_of_unusable }

pub data BadInput { message: Text }

fn read_inbox(file: cli.File) -> List<Arrival> {
  bytes = io.read(file.path()) catch e { fail BadInput { message: e.unquoted() } }
  arrivals = inbox.read(file.text(), bytes) catch e {
    fail BadInput { message: "{file.text()}: {e.message}" }
  }

  warn_of_unusable(arrivals)
  arrivals
}

// Returns the surveys that the messages join into, and warns of each message that's set aside.
pub fn read_inboxes(files: [cli.File]) -> List<Bundle> {
  arrivals = in_order_received(files.flat_map(read_inbox))
  bundles = joining.join(arrivals)
  warn_of_conflicts(arrivals, bundles)
  bundles
}

pub fn read_editions(folder: cli.File) -> List<Edition> {
  claim if succeeds { result.all_distinct(edition => edition.number) }

  var editions = List<Edition>()
  names = io.list_names(folder.path()) catch e { fail BadInput { message: e.unquoted() } }
  for name in names.filter(name => name.ends_with(".json") and not name.starts_with(".")) {
    text = io.read_text("{folder.path()}/{name}") catch e {
      fail BadInput { message: e.unquoted() }
    }

    edition = edition_file.parse(text) catch e { fail BadInput { message: "{name}: {e.message}" } }
    if editions.any(other => other.number == edition.number) {
      fail BadInput { message: "{name}: another file is edition {edition.number} too" }
    }

    editions.push(edition)
  }

  editions
}

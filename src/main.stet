import cli
import io
import system
import ./bundle { Bundle, Joiner }
import ./inbox
import ./reports

// Decodes water point surveys from text messages. An inbox is a CSV file with the columns sender
// and text. Each command prints CSV.
type Command =
  | resend(inboxes: Inboxes)  // list the parts to request again

type Inboxes = List<cli.File> where it.size > 0

Command is cli.Cli

data BadInput { message: Text }

fn warn(message: Str) { Log.line("wellsurvey: {system.unquoted_line(message)}") }

fn read_inboxes(files: [cli.File]) -> List<Bundle> {
  var joiner = Joiner()
  for file in files {
    bytes = io.read(file.path()) catch e { fail BadInput { message: e.unquoted() } }
    set_aside = inbox.read(bytes, edit joiner) catch e {
      fail BadInput { message: "{file.text()}: {e.message}" }
    }

    for each in set_aside { warn("{file.text()}: line {each.line}: {each.reason}") }
  }

  joiner.finish()
}

fn run(command: Command) -> Text {
  match command {
    :resend(inboxes) => reports.requests(read_inboxes(inboxes))
  }
}

fn main() -> u8 {
  command = cli.read<Command>("wellsurvey") catch e { return cli.report(e) }
  output = run(command) catch e {
    warn(e.message)
    return 2
  }

  io.write_stdout(output) catch e { return io.report(3, "wellsurvey: output was lost: {e}") }
  0
}

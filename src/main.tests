// Tests of the command line and of standard output. The other tests that run the real main are in
// scenes/, with a file for each subject.
import server/scenarios { run_command, start_command }
import ./scenes/helpers { with_example }

test "a reader that goes away ends the command with 141" with scenarios {
  with_example(() => {
    process = start_command("table -e editions inbox.csv")
    process.close_output()
    expect process.wait_for_exit(1m) == 141
  })
}

test "a date that isn't a real day as YYYY-MM-DD is refused" with scenarios {
  with_example(() => {
    date = each("2027-02-29", "2027-13-01", "2027-1-04", "20270104", "2027-01-04T00:00", "")
    result = run_command(
      "{each("table", "rates", "visits")} -e editions {each("--from", "--to")}={date} inbox.csv"
    )
    expect result.exit_code == 2 and result.stdout.is_empty()
  })
}

test "compare and resend take none of the options" with scenarios {
  with_example(() => {
    option = each("--latest", "--from 2027-01-01", "--to 2027-01-31")
    result = run_command("{each("compare -e editions", "resend")} {option} inbox.csv")
    expect result.exit_code == 2 and result.stdout.is_empty()
  })
}

// Reading the folder of editions.
import server/scenarios { run_command, write_file }
import ../samples
import ./helpers { refusal, with_empty_disk, with_example, write_edition, write_inbox }
import ./questions { fault, remarks, status, well }

test "a mistake in the editions stops the command" with scenarios {
  with_example(() => {
    write_file("latin/1.json", concat(["caf", [0xe9]]))
    unreadable = run_command("table -e latin inbox.csv")
    expect unreadable.exit_code == 2 and unreadable.stderr.contains("latin/1.json")
    expect run_command("table -e none inbox.csv") == refusal("none: no such file or folder")
    write_file("editions/copy.json", samples.first_json)
    expect run_command("table -e editions inbox.csv")
      == refusal("copy.json: another file is edition 1 too")
    write_file("editions/copy.json", samples.first_json.replace("40000", "0"))
    expect run_command("table -e editions inbox.csv")
      == refusal("copy.json: well: min is above max")
  })
}

test "other files among the editions aren't read" with scenarios {
  with_example(() => {
    write_file(each("editions/._1.json", "editions/1.json.bak"), "not an edition")
    expect run_command("table -e editions inbox.csv").exit_code == 0
  })
}

test "a faulty edition stops the command, even if no survey names it" with scenarios {
  with_empty_disk(() => {
    write_edition(1, [well, remarks])
    write_edition(2, [well, fault, status])
    write_inbox("inbox.csv", ["0700000001,WP1 DCI3NB 1/1 0708All well R60"])
    expect run_command("table -e editions inbox.csv")
      == refusal("2.json: fault: status isn't an earlier question that it can depend on")
  })
}

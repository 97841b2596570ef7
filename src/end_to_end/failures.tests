// How each command fails, with its message and its exit code.
import server/scenarios { CommandResult, run_command, start_command, write_file }
import ../heap_file
import ../main { save, with_tool }
import ./examples { browser, list_and_tree, page }

test "each way to fail has its message and exit code" with scenarios {
  with_tool(() => {
    write_file("notes", "buy milk")
    write_file("half", heap_file.encode(browser().snapshot())[..100])
    expect run_command("report notes")
      == CommandResult { exit_code: 1, stderr: "holders: \"notes\": it isn't a heap snapshot\n" }
    expect run_command("report half")
      == CommandResult { exit_code: 1, stderr: "holders: \"half\": it ends too soon\n" }
    save("now", browser().snapshot())
    expect run_command("report now --since half")
      == CommandResult { exit_code: 1, stderr: "holders: \"half\": it ends too soon\n" }
    expect run_command("report x")
      == CommandResult { exit_code: 2, stderr: "holders: \"x\": no such file or folder\n" }
    expect run_command("report half --top 0").exit_code == 2
    expect run_command("simulate --out shop --visits 100000001").exit_code == 2
    expect run_command("simulate --out no/shop --visits 0")
      == CommandResult { exit_code: 3, stderr: "holders: \"no/shop\": no such file or folder\n" }
    expect run_command("--help").stdout.contains("usage")
  })
}

test "a damaged file gives its reason and no report, whichever of the two it is" with scenarios {
  with_tool(() => {
    intact = heap_file.encode(browser().snapshot())
    var flipped = copy intact, garbled = copy intact
    flipped[flipped.size - 8] ^= 1
    garbled[24] = 0xff
    write_file("now", intact)
    for (file, reason) in [
      (flipped, "its checksum doesn't match"),
      (garbled, "a name in it isn't UTF-8"),
      (intact + [0], "it goes on after its checksum"),
    ] {
      write_file("bad", file)
      refusal = CommandResult { exit_code: 1, stderr: "holders: \"bad\": {reason}\n" }
      expect run_command("report bad --since now") == refusal
      expect run_command("report now --since bad") == refusal
    }
  })
}

test "a changed letter in a name is caught by the checksum" with scenarios {
  with_tool(() => {
    write_file("bad", heap_file.encode(list_and_tree()).replace("Blob", "Blub"))
    expect run_command("report bad")
      == CommandResult { exit_code: 1, stderr: "holders: \"bad\": its checksum doesn't match\n" }
  })
}

test "a missing snapshot is refused, even if --since is damaged" with scenarios {
  with_tool(() => {
    write_file("bad.heap", "not a snapshot\n")
    expect run_command("{each("report", "owners")} nope.heap --since bad.heap")
      == CommandResult { exit_code: 2, stderr: "holders: \"nope.heap\": no such file or folder\n" }
  })
}

test "a reader that goes away ends the tool with 141" with scenarios {
  with_tool(() => {
    save("now", browser().snapshot())
    process = start_command("report now")
    process.close_output()
    expect process.wait_for_exit(1m) == 141
  })
}

test "owners fails as report does" with scenarios {
  with_tool(() => {
    intact = heap_file.encode(page().snapshot())
    write_file("page", intact)
    write_file("cut", intact[..intact.size - 9])
    write_file("notes", "buy milk")
    expect run_command("owners page --since cut")
      == CommandResult { exit_code: 1, stderr: "holders: \"cut\": it ends too soon\n" }
    for files in ["cut", "notes", "x", "page --since x", "x --since cut", "cut --since page"] {
      expect run_command("owners {files}") == run_command("report {files}")
    }

    expect run_command("owners page --top 0").exit_code == 2
    expect run_command("owners page --depth 0").exit_code == 2

    process = start_command("owners page")
    process.close_output()
    expect process.wait_for_exit(1m) == 141
  })
}

// The snapshots that `simulate` saves.
import server/scenarios { CommandResult, check_all_or_nothing, run_command }
import ../main { output_of, save, with_tool }
import ./examples { browser }

test "a simulated shop's snapshot can be reported on" with scenarios {
  with_tool(() => {
    expect run_command("simulate --out shop --visits 0") == CommandResult {}
    expect run_command("report shop -n 1").stdout.ends_with("  root server  -> Server #1\n")
  })
}

test "a seed gives the shop its own visitors" with scenarios {
  with_tool(() => {
    expect run_command("simulate -o shop --visits 30 --seed 7") == CommandResult {}
    expect output_of("report shop -n 4") == """
      Alive:   1,058,704 bytes in 4,325 objects
      Garbage: 29,696 bytes in 1 object

      Biggest holders
           retained  share  objects     own  holder        dominator
      1.  1,016,056  95.9%    4,014      96  Server #1     -
      2.    964,744  91.1%    3,721  16,016  Product[] #9  Server #1
      3.     13,720   1.2%      138   8,016  Session[] #2  Server #1
      4.      2,600   0.2%       34      32  AuditLog #7   -

      Shortest chains from a root
      1. Server #1
        root server  -> Server #1

      2. Product[] #9
        root server  -> Server #1
        .catalog     -> Product[] #9

      3. Session[] #2
        root server  -> Server #1
        .sessions    -> Session[] #2

      4. AuditLog #7
        root audit  -> AuditLog #7

      """
  })
}

test "whatever fails, a saved snapshot is the old one or the new one" with scenarios {
  with_tool(() => {
    save("shop", browser().snapshot())
    check_all_or_nothing("simulate --out shop --visits 0", reads: ["report shop -n 1"])
  })
}

// Logs that earlier builds wrote, which have to go on opening.
import codec
import server/scenarios { write_file }
import ../main { with_tool }
import ./runs { expect_dialogue, stored_results, stored_scripts }

with scenarios

// Written before there were decisions or a tolerance. Its base has s1, and a commit marks s2.
const older_log = "6d61726b7320310acdcba98414a4d6640b472aa40500000000000000f41c3b0147477d0ec204a901"
  + "01280000000000000017bf057970acc11ec1d189616242733182faa85fe1016443616e6ea102ba42b7e30a0143626f"
  + "62a102ba42b7e3185a011900000000000000f3b1ea7432cc15c9c1b7e382333d766b6242733282b3c75fe100624361"
  + "6e6e0702"

test "a store from before there were decisions opens" {
  with_tool(() => {
    write_file("db/marks.log", codec.from_hex(older_log) else panic("the log is in hex"))
    expect stored_scripts() == "s1 finished ann=10 bob=90; s2 unfinished ann=7"
    expect_dialogue(0, """
      t: begin            => t: began after commit 2
      t: results          => t: 2 scripts, tolerance 0
                          => t: s1 disputed ann=10 bob=90
                          => t: s2 unfinished
      t: decide s1 cat 55 => t: decided on ann=10 bob=90
      t: commit           => t: committed as commit 3
      """)
    expect stored_results() == "2 scripts, tolerance 0; s1 decided 55 by cat; s2 unfinished"
  })
}

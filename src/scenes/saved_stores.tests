// Logs that earlier builds wrote, which have to go on opening.
import codec
import server/scenarios { write_file }
import ../main { with_tool }
import ./runs { expect_dialogue, stored_results, stored_scripts }

with scenarios

// Written before there were decisions or a tolerance. Its base has s1, and a commit marks s2.
const older_log = "6d61726b7320310acdcba98414a4d6640b472aa40500000000000000f41c3b0147477d0ec204a901"
  + "01280000000000000017bf057970acc11ec1d189616242733182faa85fe1016443616e6ea102ba42b7e30a0143626f"
  + "62a102ba42b7e3185a011900000000000000f3b1ea7432cc15c9c1b7e382333d766b6242733282b3c75fe100624361"
  + "6e6e0702"

test "a store from before there were decisions opens" {
  with_tool(() => {
    write_file("db/marks.log", codec.from_hex(older_log) else panic("the log is in hex"))
    expect stored_scripts() == "s1 finished ann=10 bob=90; s2 unfinished ann=7"
    expect_dialogue(0, """
      t: begin            => t: began after commit 2
      t: results          => t: 2 scripts, tolerance 0
                          => t: s1 disputed ann=10 bob=90
                          => t: s2 unfinished
      t: decide s1 cat 55 => t: decided on ann=10 bob=90
      t: commit           => t: committed as commit 3
      """)
    expect stored_results() == "2 scripts, tolerance 0; s1 decided 55 by cat; s2 unfinished"
  })
}

// Its base has the tolerance and a decided s1. Commit 2 reassigns a mark, which cancels the
// decision, and commit 3 makes another and changes the tolerance.
const moderated_log = "6d61726b7320310aba1069be66d29dbf76bc60aa14000000000000008e8b8fee4ce48d09c1"
  + "89f2839942c0573a5e0101a102ba42b7e305013c0000000000000011f51766bc918999c1d189616242733183faa886"
  + "c45fe101a102ba42b7e382ba425fe4183743636174016443616e6ea102ba42b7e30a0143626f62a102ba42b7e3185a"
  + "01260000000000000052e9c9021df59528c1b7e383333d3a5e766b624273318386c4b3c75fe1c0417c006443616e6e"
  + "e0436465760ae00227000000000000009fa288491102fb13c1b7e383333d3a5e766b624273318386c4b3c75fe1c1cc"
  + "4682ba425fe4183c4363617400600603"

test "a store with every version of a decision and the tolerance opens" {
  with_tool(() => {
    write_file("db/marks.log", codec.from_hex(moderated_log) else panic("the log is in hex"))
    expect stored_scripts() == "s1 finished bob=90 dev=10"
    expect stored_results() == "1 script, tolerance 6; s1 decided 60 by cat"
    expect_dialogue(0, "vacuum => vacuum removed 5 versions and kept 5")
  })
}

# The large*.sh scripts read this in. It has no #! line, so that it isn't run as a test.

# Prints the lines that mark and finish scripts s0 to s999999, in 100 commits. Each argument is a
# mark for every script, as in 'ann 61'. A score of N stands for the script's number.
million_scripts() {
  awk 'BEGIN {
    for (n = 0; n < 1000000; n++) {
      if (n % 10000 == 0) print "t: begin"
      for (i = 1; i < ARGC; i++) {
        split(ARGV[i], mark)
        print "t: mark s" n " " mark[1] " " (mark[2] == "N" ? n : mark[2])
      }
      print "t: finish s" n
      if (n % 10000 == 9999) print "t: commit"
    }
  }' "$@"
}

# What the scripts here and in slow/ share. It has no #! line, so it isn't run as a test.

# Prints a map of $1 junctions, in which the awk code $2 prints the roads of junction i. That code
# may use their count n, the side s of a square of them, and drawn(), a time of 55 to 65 seconds.
print_map() {
  awk -v n="$1" '
    function drawn() { x = x * 16807 % 2147483647; return 55 + x % 11 }
    BEGIN {
      x = 1; s = int(sqrt(n) + 0.5); print "junctions " n
      for (i = 0; i < n; i++) { printf "%d:", i; '"$2"'; print "" }
    }'
}

# Prints a grid of $1 by $1 junctions. The awk expression $2 gives each road's time.
print_grid() {
  print_map $(($1 * $1)) 'if (i % s) printf " %d/%d", i - 1, '"$2"'
    if (i >= s) printf " %d/%d", i - s, '"$2"
}

# Prints a wheel of $1 junctions, whose hub has a road to each of the others.
print_wheel() {
  print_map "$1" 'if (i > 0) printf " 0/%d %d/%d", 50 + i % 7, i % (n - 1) + 1, 1 + i % 5'
}

# Compares what cksum prints for some files with standard input. Every depot has to get these very
# bytes, so a change that alters them means that depots on the old and the new program no longer
# match. Change a checksum only on purpose.
expect_checksums() {
  cksum "$@" > sums
  diff - sums
}

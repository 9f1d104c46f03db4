# What the scripts that commit large batches share. They read this in, so it has no #! line.

# A script may change these once it has read this file.
commit_seconds=30
awk_functions=

# try_batch DATABASE SUMMARY EACH [LAST]
#
# Submits a batch to DATABASE, which is made if it isn't there, and commits it. The commit has to
# finish in time, and its report has to begin with SUMMARY. That report is left in the file `out`.
#
# The batch is what some awk prints: EACH for each i below n, which is 100,000, and then LAST once.
# They can call t() to print a transaction, and any() to draw a number, which is the same every run.
try_batch() {
  awk -v n=100000 '
    function t(name, priority, steps) {
      print "transaction " name " priority " priority "\n" steps "\nend"
    }
    function any(limit) { return int(rand() * limit) }
    '"$awk_functions"'
    BEGIN {
      srand(1)
      for (i = 0; i < n; i++) { '"$3"' }
      '"${4-}"'
    }' > script
  "$PROGRAM" init "$1" > /dev/null
  "$PROGRAM" submit "$1" script > /dev/null
  timeout "$commit_seconds" "$PROGRAM" commit "$1" > out \
    || { echo "$1: the commit failed, or took over $commit_seconds seconds"; exit 1; }
  expect_summary "$1" "$2"
}

# The report in `out`, on the database $1, has to begin with $2.
expect_summary() {
  case $(head -n 1 out) in
    "$2"*) ;;
    *) echo "$1: $(head -n 1 out)"; exit 1 ;;
  esac
}

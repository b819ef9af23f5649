# What more than one script uses. With no #! line, this isn't run as a test.

# Takes the checksums of what's printed and of the PDF, and then the options. The two are kept apart
# so that a change to one leaves the other pinned.
expect_checksums() {
  printed=$1 saved=$2 cores_used=${STET_CORES:-all}
  shift 2
  "$PROGRAM" answer.pdf "$@" > answer.txt
  text_sum=$(cksum < answer.txt) pdf_sum=$(cksum < answer.pdf)
  [ "${text_sum% *}" = "$printed" ] || { echo "other text on $cores_used cores: $*"; exit 1; }
  [ "${pdf_sum% *}" = "$saved" ] || { echo "another PDF on $cores_used cores: $*"; exit 1; }
}

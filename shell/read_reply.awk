# Finds the reply to CONFIRM in a saved session, and prints each rename's old path and new path on
# lines of their own. It fails unless there's exactly one such reply, and it's whole:
#
#   rename a.CR3 w-01-0001.CR3
#   rename b.CR3 w-01-0002.CR3
#   reverse w-01-0002.CR3 b.CR3
#   reverse w-01-0001.CR3 a.CR3
#   OK 2 files to rename

BEGIN {
  # A path as the server quotes it: any mix of safe characters, text in apostrophes, and \'.
  quoted_path = "([-+,./0-9:@A-Z_a-z]|'[^']*'|\\\\')+"
}

# Turns 'it'\''s.jpg' into it's.jpg. No path has a backslash, so each one stands for an apostrophe.
function unquoted(path) {
  gsub(/'/, "", path)
  gsub(/\\/, "'", path)
  return path
}

# Keeps each line that's from a reply to CONFIRM, even half a keyword. So any part of a second reply
# falls between the first line and the last, and fails the checks below.
/^(rename|reverse) |^OK .* to rename|^r[a-z]*$/ {
  line[NR] = $0
  if (!first) first = NR
  last = NR
}

END {
  # The last line has to count the renames. It may have a comma, as in "1,200 files".
  count = (last - first) / 2
  gsub(",", "", line[last])
  if (count < 1 || line[last] != "OK " count (count > 1 ? " files" : " file") " to rename") exit 1

  for (i = 0; i < count; i++) {
    # A rename has exactly two paths. RLENGTH is the length of the line before the second.
    text = line[first + i]
    if (!match(text, "^rename " quoted_path " ")) exit 1
    old = substr(text, length("rename ") + 1, RLENGTH - length("rename ") - 1)
    new = substr(text, RLENGTH + 1)
    if (new !~ "^" quoted_path "$") exit 1

    # The reverse list repeats it, so a damaged path shows up as a difference.
    if (line[last - 1 - i] != "reverse " new " " old) exit 1

    print unquoted(old)
    print unquoted(new)
  }
}

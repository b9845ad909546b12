# Renames files as the reply to CONFIRM says. Run it with sh, in the folder that has reply.txt.
scripts=$(dirname -- "$0")
. "$scripts/common.sh"

# Reads the next two lines of the list into $old and $new.
read_rename() { IFS= read -r old && IFS= read -r new; }

can_write_beside() {
  find_folder_of "$1"
  [ -w "$folder" ]
}

can_rename() {
  [ -f "$old" ] &&
    [ ! "$old" -ef "$record" ] && # Without the record, there would be no undo.
    ! exists "$new" &&
    can_write_beside "$old" &&
    can_write_beside "$new"
}

list=$(mktemp) && trap 'rm -f "$list"' EXIT || exit

# 1. Turn the reply into a list of paths. If reply.txt stops partway through a line, the word "cut"
# joins that line and spoils it. Otherwise it's a line of its own, and is ignored.
{ cat reply.txt; echo cut; } | LC_ALL=C awk -f "$scripts/read_reply.awk" >"$list" ||
  fail "reply.txt must have exactly one reply to CONFIRM, whole and with plain line ends (not CRLF)"

# 2. Check every rename before anything moves, since the server can't see the disk.
while read_rename; do
  can_rename || fail "can't rename $old to $new"
done <"$list"

# 3. Replace the record, and move the files. Each move is noted before it's made, so the undo knows
# of it wherever this stops.
while read_rename; do
  printf '%s\n' "$old" "$new" "$(checksum_of "$old")" >&3 &&
    move "$old" "$new" ||
    fail "stopped at $old"
done <"$list" 3>"$record"

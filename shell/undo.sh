# Takes back the last renaming. Run it with sh, in the folder where rename.sh was run.
scripts=$(dirname -- "$0")
. "$scripts/common.sh"

# Reads the record's next move into $old, $new and $checksum.
read_move() { IFS= read -r old && IFS= read -r new && IFS= read -r checksum; }

# Whether this is the file that the move was for, with the contents that it had then.
is_original() { [ "$(checksum_of "$1")" = "$checksum" ]; }

# Whether a file was saved after the record was last written. Moving or swapping files doesn't
# change their dates, so a later date means an edit. A tie does too, since some disks round dates.
is_edited() { [ ! "$record" -nt "$1" ]; }

# She may have removed a folder that INTO emptied.
make_folder_of() {
  find_folder_of "$1"
  [ -d "$folder" ] || mkdir -p -- "$folder"
}

# 1. Check every move before anything goes back.
has_file_to_put_back=no
[ -e "$record" ] && while read_move; do
  # If nothing has the new name, the file was never moved, is already back or is gone.
  exists "$new" || continue

  if exists "$old"; then
    # Both names are in use. That's only harmless if the file is at its old name, and the one with
    # the new name is a stranger, which is left alone.
    is_original "$old" && ! is_original "$new" || fail "another file now has the name $old"
  else
    is_original "$new" || is_edited "$new" || fail "$new isn't the file that was $old"
    make_folder_of "$old" || exit
    has_file_to_put_back=yes
  fi
done <"$record"
[ "$has_file_to_put_back" = yes ] || fail "there's nothing to take back"

# 2. Put the files back.
is_all_back=yes
while read_move; do
  if exists "$new" && ! exists "$old"; then
    move "$new" "$old" || fail "stopped at $new"
  elif exists "$new" || ! exists "$old"; then
    # Both names are in use, or the file is gone.
    warn "couldn't put back $new as $old"
    is_all_back=no
  fi
done <"$record"

# 3. Keep the record if a file may still turn up, so that this can be run again.
if [ "$is_all_back" = yes ]; then rm "$record"; fi

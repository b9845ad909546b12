# What rename.sh and undo.sh share.

# rename.sh notes each move here, and undo.sh reads it. A move takes three lines: the old path, the
# new path and the file's checksum. No path can have a line break, since the server refuses those.
record=.last-renaming

warn() { printf '%s\n' "$1" >&2; }

fail() {
  warn "$1"
  exit 1
}

# Whether anything has this path. A broken link does, although -e doesn't see it.
exists() { [ -e "$1" ] || [ -L "$1" ]; }

# Prints a checksum that tells this file from the others. It only covers the last 64 KB, so that
# large files are quick. A link is moved as it is, and may then be broken, so it has no checksum.
checksum_of() { [ -L "$1" ] || tail -c 65536 <"$1" | cksum; }

# Sets $folder to the folder that a path is in: "r5/." for r5/a.CR3, and "." for a.CR3. It doesn't
# call dirname, which would start another program for each file.
find_folder_of() {
  file_name=${1##*/}
  folder=${1%"$file_name"}.
}

# Moves a file, unless that would overwrite one. In that case mv -n may do nothing and still
# succeed, so this also checks that the file has left.
move() { mv -n -- "$1" "$2" && ! exists "$1"; }

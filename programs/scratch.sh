# Moves the script that sources this into an empty folder, $scratch, which is removed when it ends.
# That script has to be one folder down from the package's top, which is then $package.

package=$(cd "$(dirname "$0")/.." && pwd)
scratch=$(mktemp -d)
trap 'rm -rf "$scratch"' EXIT
cd "$scratch"

# Makes the folder a copy of programs/ that has the package as it is now, even if update.sh hasn't
# been run since it was edited.
copy_programs() {
  cp -R "$package/programs/." "$scratch"
  rm -rf "$scratch/deps" "$scratch/tests" "$scratch/tmp"
  "$package/programs/update.sh" "$scratch"
}

# What the scripts that release a portal share. They start in the package's folder, and this moves
# them to a new project that has added the package as README.md says.
set -eu

package=$PWD
folder=$(mktemp -d)
trap 'rm -rf "$folder"' EXIT
cd "$folder"
stet new portal tool >/dev/null
cd portal
stet add "$package" portal/scout
rm src/rules.stet src/main.tests test/run.sh

# Releases src/main.stet, which has to print $1.
expect_release() {
  stet release
  printed=$(out/main)
  if [ "$printed" != "$1" ]; then
    printf 'expected:\n%s\nprinted:\n%s\n' "$1" "$printed"
    exit 1
  fi
}

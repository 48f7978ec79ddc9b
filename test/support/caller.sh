# Helps a script to try the package from new projects, which are removed when it exits. Source this
# from the package's folder.

package=$PWD
work=$(mktemp -d)
trap 'rm -rf "$work"' EXIT

# Makes a project in $work/NAME that adds the package, for the program on standard input.
new_caller() {
  stet new "$work/$1" tool empty > /dev/null < /dev/null
  cat > "$work/$1/src/main.stet"
  (cd "$work/$1" && stet add "$package" studio/facepack > /dev/null)
}

# Releases the program on standard input, as $work/NAME/out/main.
release() {
  echo "releasing $1"
  new_caller "$1"
  (cd "$work/$1" && stet release)
}

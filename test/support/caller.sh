# Helps a script to try the package from new projects, which are removed when it exits. Source this
# from the package's folder.

package=$PWD
work=$(mktemp -d)
trap 'rm -rf "$work"' EXIT

# Releases the program on standard input, as $work/NAME/out/main.
release() {
  echo "releasing $1"
  stet new "$work/$1" tool empty > /dev/null < /dev/null
  cat > "$work/$1/src/main.stet"
  (cd "$work/$1" && stet add "$package" studio/facepack > /dev/null && stet release)
}

# For scripts that release programs which use the package. They start in the package's folder.
#
# Stet proves the package's claims afresh for each program, and that can fail even though the
# package's own proofs pass.

work=$(mktemp -d)
trap 'rm -rf "$work"' EXIT

# Copies the package's sources, without any saved proofs, to $work/package.
copy_package() {
  mkdir "$work/package"
  cp -R ./*.stet laws src tests "$work/package"
}

# Adds the package in a folder to an empty program, which each caller starts as a copy of.
add_package() {
  stet new "$work/empty" tool empty > /dev/null
  (cd "$work/empty" && stet add "$1" vendor/leastmem > /dev/null)
}

# Prints the first block of some kind after a heading in README.md.
readme_block() {
  awk -v heading="$1" -v kind="$2" '
    in_code && $0 == "```" { exit }
    in_code { print }
    $0 == heading { in_section = 1 }
    in_section && $0 == "```" kind { in_code = 1 }
  ' README.md
}

# Stet saves a proof that took a long search in proofs/found/, but `stet add` doesn't copy those.
# Each caller has to search again, and the search that only just succeeds here can fail for another.
expect_no_long_search() {
  if [ -d proofs/found ]; then
    echo "These proofs took a long search. Add steps, with comments so that pruning keeps them:" >&2
    ls proofs/found >&2
    return 1
  fi
}

# Takes a program's name and what it should print, and reads the program from its input. It releases
# that as a machine that has never built it would, and runs it. Any cache could hide a failure, even
# one that `stet add` left.
expect_release() (
  echo "releasing $1"
  rm -rf "$work/caller" "$work/cache"
  cp -R "$work/empty" "$work/caller"
  mkdir "$work/cache"
  cd "$work/caller"
  cat > src/main.stet
  STET_CACHE="$work/cache" stet release --quiet
  expect_no_long_search

  out/main > "$work/printed"
  printf '%s\n' "$2" | diff - "$work/printed"
)

# Releases the example under a heading in README.md, and expects it to print what's shown there.
expect_example() {
  readme_block "$1" stet | expect_release "the example under $1" "$(readme_block "$1" text)"
}

#!/bin/sh
# Users copy README.md's programs, so those in examples/ are tested and proved like any other code.
# This expects README.md to show each of them as it is, less its claims and proofs, and no others.
set -eu

pages=$(cat README.md)
set -- examples/*.stet
for example in "$@"; do
  block=$(
    echo '```stet'
    stet doc "$example" --code | sed -e 's/^ *[0-9]* | //' -e 's|^import thinned|import me/thinned|'
    echo '```'
  )

  case $pages in
    *"$block"*) ;;
    *) printf 'README.md should show %s as:\n%s\n' "$example" "$block" >&2; exit 1 ;;
  esac
done

shown=$(printf '%s\n' "$pages" | grep -c '^```stet')
if [ "$shown" -ne $# ]; then
  echo "$shown programs are shown, but examples/ has $#" >&2
  exit 1
fi

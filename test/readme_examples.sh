#!/bin/sh
# Users copy the programs in README.md and GUIDE.md, so those are kept in examples/, where they're
# tested and proved like any other code. This expects the two pages to show each of them as it is,
# less its claims and proofs, and to show no others.
set -eu

pages=$(cat README.md GUIDE.md)
set -- examples/*.stet
for example in "$@"; do
  block=$(
    echo '```stet'
    stet doc "$example" --code | sed -e 's/^ *[0-9]* | //' -e 's|^import thinned|import me/thinned|'
    echo '```'
  )

  case $pages in
    *"$block"*) ;;
    *) printf 'README.md or GUIDE.md should show %s as:\n%s\n' "$example" "$block" >&2; exit 1 ;;
  esac
done

shown=$(printf '%s\n' "$pages" | grep -c '^```stet')
if [ "$shown" -ne $# ]; then
  echo "$shown programs are shown, but examples/ has $#" >&2
  exit 1
fi

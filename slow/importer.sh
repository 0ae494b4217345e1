#!/bin/sh
# Releases, proves and runs programs that import the package, each in a project of its own. A
# program checks the code that takes its callbacks again, so that can fail there although it passes
# here. Some of those checks are only made by a release.
set -eu

package=$PWD
work=$(mktemp -d)
trap 'rm -rf "$work"' EXIT

# The program in $work/$1.stet has to print $2, both from its release and from an ordinary build.
ships() {
  stet new "$work/$1" tool empty
  cd "$work/$1"
  stet add "$package" net/reassembly
  cp "$work/$1.stet" src/main.stet
  stet release
  test "$(out/main)" = "$2"
  stet prove --thorough
  test "$(stet run)" = "$2"
}

sed 's|^import reassembly|import net/reassembly|' slow/every_call.stet > "$work/every_call.stet"
sed -n '/^```stet$/,/^```$/p' README.md | grep -v '^```' > "$work/example.stet"

ships every_call "header 16, end 4, packet 20
incomplete
pin true, pinned true
incomplete
incomplete
hole 4..2147483647
used 2048, by sender 1 1024
pinned false
delivered firmware
duplicate
fates delivered, abandoned(pool_full)
fate unknown
abandoned datagram 1 from sender 2: room ran out with nobody over their share
abandoned datagram 1 from sender 3: it was still incomplete at a second sweep
used 0"

ships example "$(sed -n '/^```text$/,/^```$/p' "$package/README.md" | grep -v '^```')"

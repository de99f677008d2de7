#!/bin/sh
# Releases README.md's example in a project of its own, as a user would. That proves the package's
# claims again, with no cache and without proofs/found/, so it takes minutes. Run it from the top of
# the project.
set -eu

package=$PWD
work=$(mktemp -d)
trap 'rm -rf "$work"' EXIT
export STET_CACHE="$work/cache"

stet new "$work/importer" tool empty > /dev/null
cd "$work/importer"
stet add "$package" local/buckets

sed -n '/^```stet$/,/^```$/{/^```/!p;}' "$package/README.md" > src/main.stet
stet release
[ "$(stet run)" = "$(printf '0\nmemo would go to Large\nWork')" ]

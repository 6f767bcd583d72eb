#!/bin/sh
# Releases a program that imports the package, as its user would. That proves some of the package's
# claims again, with neither its proofs/ nor this machine's cache, so it can fail when `stet prove`
# passes here. Run it from the project's top, after any change to core/ or hugetrig.stet.
set -eu
package=$PWD
work=$(mktemp -d)
trap 'rm -rf "$work"' EXIT

stet new "$work/importer" tool empty
cd "$work/importer"
stet add "$package" local/hugetrig
sed -n '/^```stet$/,/^```$/p' "$package/README.md" | grep -v '^```' > src/main.stet
stet release --fresh -o out/main
out/main > "$work/printed"
diff - "$work/printed" <<END
-0.8522008497671888
-0.4970340746900952
[1, -0.5753861119575491]
END

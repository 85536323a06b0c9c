# A program that relies on this package's claims proves them again, with its own functions and with
# less taken for granted. So a proof can pass here and fail there. This reads such a program from
# standard input, and proves it in a project of its own. Run it from the top of the package.
set -eu

package=$PWD
folder=$(mktemp -d)
trap 'rm -rf "$folder"' EXIT
cd "$folder"
cat > importer
stet new project tool empty
cd project
stet add "$package" local/lookalike
mv ../importer src/main.stet
stet prove --thorough

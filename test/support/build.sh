# For the scripts in test/: builds the command as ./storage-bill, in a scratch folder, and goes there.
project=$(cd "$(dirname "$0")/.." && pwd)
examples=$project/examples
work=$(mktemp -d)
trap 'rm -rf "$work"' EXIT

(cd "$project" && stet build src/storage-bill/main.stet -o "$work/storage-bill")
cd "$work"

#!/bin/sh
# Adds the package to a new project, as a user would. An importer proves again whatever it relies
# on, and takes less for granted than this project does, so `stet prove` here can't stand in for it.
set -eu

package=$PWD
project=$(mktemp -d)
trap 'rm -rf "$project"' EXIT
cd "$project"
stet new . tool empty > /dev/null
stet add "$package" seep/invasion

# Prints README.md's block of code in the given language.
readme_block() { sed -n "/^\`\`\`$1\$/,/^\`\`\`\$/p" "$package/README.md" | sed '1d;$d'; }

echo "README.md's example prints what it says, and is proved never to panic"
{ echo 'must not panic'; readme_block stet; } > src/main.stet
stet run src/main.stet > printed
readme_block text | diff - printed
stet prove --thorough

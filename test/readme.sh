#!/bin/sh
# README.md's example prints what it says.
set -e

# Prints the first code block in this language.
block() {
  awk -v start="\`\`\`$1" 'inside && /^```/ { exit } inside; $0 == start { inside = 1 }' README.md
}

# Inside this project, the package is imported without its scope.
mkdir -p tmp
block stet | sed 's|schemas/fieldledger|fieldledger|' > tmp/readme.stet
stet run tmp/readme.stet > tmp/readme.txt
block text | diff - tmp/readme.txt

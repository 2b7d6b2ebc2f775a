# Makes projects that add the package as a user's would. Stet treats an added package differently
# from the same code in its own folder, so the tests in tests/ can't see what such a project does.

set -eu

package=$PWD
scratch=$(mktemp -d)
trap 'rm -rf "$scratch"' EXIT

# Prints the file $1, with the name that a user imports the package by.
as_user() { sed 's|^import rowbind|import local/rowbind|' "$1"; }

# Makes the project $1, with the file $2 as its main program, and goes into it.
new_project() {
  echo "== $1"
  mkdir "$scratch/$1"
  cd "$scratch/$1"
  stet new . tool empty > /dev/null
  as_user "$2" > src/main.stet
  stet add "$package" local/rowbind > /dev/null
}

# Releases the project as a machine would that has never seen the package.
release() {
  STET_CACHE=$(mktemp -d "$scratch/cache.XXXXXX") stet release
}

# A program with no claims of its own shouldn't even try the package's, so that no search for a
# proof can stop its release.
release_without_proofs() {
  release
  grep '^claims: [0-9]*, not proved here' out/main.report || {
    echo "The package's claims were proved again. Does a pub function have a proved require?"
    exit 1
  }
}

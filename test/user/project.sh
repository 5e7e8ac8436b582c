# The scripts in test/ source this. It moves to a new project that has added the package.

package=$PWD
scratch=$(mktemp -d)
trap 'rm -rf "$scratch"' EXIT

# A new user's cache is empty. This machine's may hold a proof that was found with an earlier
# version of the package, and that would let a caller pass here and fail there.
export STET_CACHE="$scratch/cache"

complain() {
  echo "$1"
  cat said.txt
  exit 1
}

mkdir "$scratch/project"
cd "$scratch/project"
stet new . tool empty > /dev/null
stet add "$package" local/streaks > said.txt 2>&1 || complain "The package can't be added:"

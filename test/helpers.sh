# What the scripts that check the package from outside share. They source it from the package's top.
# It has no #! line, so it isn't run as a script itself.

package=$(pwd)

# Prints the path of each module that a program can import, without its extension.
public_modules() {
  (cd "$package" && grep -rl --include='*.stet' --exclude-dir=tmp --exclude-dir=out '^pub module') |
    sed 's/\.stet$//' | sort
}

# Prints what the compiler says is public in a module.
interface_of() {
  (cd "$package" && stet doc "$1.stet" --quiet)
}

# Makes a project that has added the package as README.md says to, and goes into it. It's removed
# when the shell exits.
enter_new_project() {
  scratch=$(mktemp -d)
  trap 'rm -rf "$scratch"' EXIT
  stet new "$scratch/lab" tool empty && cd "$scratch/lab" && stet add "$package" lab/benchbus
}

# Copies one of the package's files into that project's src/, with the files beside it that it
# imports. All that changes is the name that they import the package by.
copy_in() {
  sed 's|^import benchbus|import lab/benchbus|' "$package/$1" >"src/$2"
  for beside in $(sed -n 's|^import \./\([a-z_]*\).*|\1.stet|p' "$package/$1"); do
    (copy_in "$(dirname "$1")/$beside" "$beside")
  done
}

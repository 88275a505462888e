#!/bin/sh
# Tests the output and exit codes of the built program, $PROGRAM. It runs in an empty folder.
set -eu

# Runs a command, saves what it prints in the files out and err, and checks its exit code.
expect_exit() {
  expected_code=$1
  shift
  code=0
  "$@" > out 2> err || code=$?
  if [ "$code" != "$expected_code" ]; then
    echo "$*: expected exit code $expected_code, but got $code: $(cat err)"
    exit 1
  fi
}

expect_text() {
  grep -qF -- "$2" "$1" || { echo "expected '$2' in $1, but got: $(cat "$1")"; exit 1; }
}

mkdir -p in/recipes
cat > in/recipes/porridge.mmf <<'END'
MMMMM----- Recipe via Meal-Master (tm) v8.05
      Title: Porridge
      Yield: 4 servings

    400 g  Rolled
           -oats
MMMMM
END
printf 'ingredient,case,keeps\nRolled oats,5 kg,30\n' > in/catalog.csv
printf 'date,meal,recipe\n2027-03-02,Breakfast,Porridge\n' > in/menu.csv
printf 'date,heads\n2027-03-02,61\n' > in/crew.csv
printf 'ingredient,amount,use_by\nRolled oats,1 kg,forever\n' > in/stores.csv
printf 'date,boat\n2027-03-01,Skua\n' > in/boats.csv

expect_exit 0 "$PROGRAM" in plan
expect_text plan/order-2027-03-01.csv 'Skua,Rolled oats,2,5 kg,2027-03-31'
expect_text plan/kitchen-2027-03-02.txt '6.1 kg  Rolled oats'
expect_exit 0 "$PROGRAM" in/ plan/

expect_exit 1 "$PROGRAM" --late 1 in plan
expect_text err 'the boat of 2027-03-01 may be late'
expect_exit 2 "$PROGRAM" --late 31 in refused
test ! -e refused

expect_exit 3 "$PROGRAM" in .
expect_text err "isn't part of a plan"

# With no boat marked, it doesn't matter what sent is.
for target in ../plan sent; do
  ln -s $target in/sent
  expect_exit 0 "$PROGRAM" in plan
  expect_exit 0 "$PROGRAM" in in/plan
  rm in/sent
done

ln -s plan in/sent
expect_exit 3 "$PROGRAM" in in/plan
expect_text err 'already sent'
rm in/sent

printf 'date,boat\n2027-03-02,Skua\n' > in/boats.csv
expect_exit 1 "$PROGRAM" in plan
expect_text err 'short of Rolled oats by 5.1 kg'
test -f plan/order-2027-03-01.csv

expect_exit 2 "$PROGRAM" missing plan
expect_text err 'no such file or folder'

expect_exit 0 "$PROGRAM" --help
expect_text out usage

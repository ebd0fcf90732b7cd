#!/bin/sh
# Tries the app by `stet eval`, as a programmer would. No scene can test this, since eval chooses
# for itself how to start the server.
cd "$(dirname "$0")/.." || exit
status=0

fail() {
  printf '%s\n' "$@" >&2
  status=1
}

# Takes a file, a line and its answer. eval exits with 0 even if the line stops, so this reads what
# it prints.
expect_answer() {
  printed=$(stet eval "$1" "$2")
  answer=$(printf '%s\n' "$printed" | sed -n '1s/.* => //p')
  [ "$answer" = "$3" ] || fail "In $1, expected $3, but got:" "$printed"
}

expect_answer src/main.stet \
  'signed_in("cook").open_tab("/").texts(css("h1"))' \
  "[\"Tomorrow's tiffins\"]"
expect_answer src/main.stet \
  'tab = signed_in("cook").open_tab("/"); tab.click("Offer dishes"); tab.is_visible("Minutes to cook")' \
  true
expect_answer src/helpers.tests \
  'suggested(family_that_ticked().cook, tuesday)' \
  '"Poha + Sandwich covers 3, not Dadi"'

# eval has to start the very scene that the tests do. Inviting someone uses all of its settings, and
# eval prints the mail and the rows that were saved. Every step is simulated, so two runs match.
inviting='since = checkpoint(); invite(signed_in("cook"), "Ann"); since.outgoing_calls("MAIL")'
by_default=$(stet eval src/main.stet "$inviting")
as_in_tests=$(stet eval src/main.stet --scene play "$inviting")
case $as_in_tests in
  *'MAIL ann@example.com'*) ;;
  *) fail "In the tests' scene, no invitation was mailed:" "$as_in_tests" ;;
esac
[ "$by_default" = "$as_in_tests" ] ||
  fail "eval's own scene gave:" "$by_default" "But the tests' scene gave:" "$as_in_tests"

exit $status

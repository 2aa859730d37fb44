# A helper that the other scripts source. It has no #! line, so it isn't run as a test.

# Prints every offer and every choice in turn. A wrong one costs nothing, so this ends any dance.
# Any arguments are commands to mix in, after the moves that begin with each step.
every_move() {
  for round in $(seq 16); do
    for first in w r s b p g o; do
      for second in '' w r s b p g o; do echo "$first $second"; done
      for command in "$@"; do echo "$command"; done
    done
  done
}

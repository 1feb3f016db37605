# Shared by the scripts here. It isn't run as a test, since it doesn't name an interpreter.

# `repeat N TEXT` prints TEXT N times, with a line break for each \n in it.
repeat() { awk -v n="$1" -v text="$2" 'BEGIN { for (i = 0; i < n; i++) printf "%s", text }'; }

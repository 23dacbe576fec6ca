# What the scripts here share. This has no #! line, so it isn't run as a test.

# Runs the built program with the other arguments, and leaves what it printed in `out`. The first
# argument names the case, in case it fails or takes over 30 seconds.
within_limit() {
  what=$1
  shift
  timeout 30 "$PROGRAM" "$@" > out || { echo "$what failed or was too slow"; exit 1; }
}

# Plays the file `script` in the same way.
play_script() { within_limit "$1" play script; }

# Prints a line that sets s1 to s200000 on this device or group.
set_many() { echo "set $1 $(many_settings ' 1')"; }

# Prints a line that clears them.
clear_many() { echo "clear $1 $(many_settings '')"; }

many_settings() { seq 200000 | sed "s/.*/s&$1/" | tr '\n' ' '; }

# What the shell scripts share. With no #! line, this isn't run as one of them.

expect() {
  [ "$1" = "$2" ] || { echo "expected '$2', but got '$1'"; exit 1; }
}

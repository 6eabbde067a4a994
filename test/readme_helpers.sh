# What the scripts that run README.md's code share. It has no #! line, so it isn't one itself.
readme=$(dirname "$0")/../README.md
trap 'kill $(jobs -p) 2>/dev/null || true' EXIT

# Prints a block of code, given its heading and its number under that, with this test's port in it.
code_under() {
  awk -v heading="$1" -v wanted="$2" '
    /^#/ { sub(/^#+ /, ""); is_inside = ($0 == heading) }
    /^    / { if (is_inside && !is_code) block++; is_code = 1 }
    /^[^ ]/ { is_code = 0 }
    is_inside && is_code && block == wanted { print substr($0, 5) }
  ' "$readme" | sed "s|7000|$PORT|"
}

ask() { (exec 3<>"/dev/tcp/127.0.0.1/$PORT" && printf '%s\nQUIT\n' "$1" >&3 && cat <&3); }

# Repeats the command until it prints that text.
await_output() {
  for _ in $(seq 600); do
    [[ $("${@:2}" 2>/dev/null) == *"$1"* ]] && return
    sleep 0.05
  done
  echo "${*:2} never gave $1" >&2
  exit 1
}

await() { await_output "$2" ask "$1"; }

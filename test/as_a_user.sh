#!/bin/sh
# Adds the package to a new program, as a user would, and releases and runs programs there.
set -eu

package=$PWD
program=$(mktemp -d)
trap 'rm -rf "$program"' EXIT
cd "$program"
mkdir src
cp "$package/package.stet" .
stet add "$package" my/variety

status=0

report() {
  echo "$name, with ${rule:-no rule against panics}: $1"
  status=1
}

# Takes a name, a program and what it has to print. The program is released with and without a rule
# of its own against panics. A fourth argument is a sed script that picks out the part to compare.
check_release() {
  name=$1
  for rule in '' 'must only panic explicitly'; do
    printf '%s\n\n%s\n' "$rule" "$2" > src/main.stet
    if ! stet release -v > log 2>&1; then
      report "the release was refused"
      grep error: log || cat log
      continue
    fi

    # These guards happened to be proved here, but needn't be in another program. See variety.stet.
    if grep 'operations\? that claims prove' log; then
      report "the release needed claims to prove a guard in the package's generic code"
    fi

    for command in out/main 'stet run src/main.stet'; do
      $command > printed || report "$command exited with $?"
      test "$(sed "${4:-}" printed)" = "$3" || report "$command printed $(cat printed)"
    done
  done
}

example() {
  awk -v wanted="$1" '/^```/ { inside = /stet/ && ++seen == wanted; next } inside' "$package/README.md"
}

# Takes a watch's type and settings, how many keys to add, each key, and what to print for a report.
watch_program() {
  cat <<END
import random
import my/variety { Watch }

fn main() {
  var watch = $1
  var rng = random.new(Random.below(Int.max_value()))
  for at in 0..$2 {
    if watch.add($3, rng.next()) is some(report) { Console.print($4) }
  }
}
END
}

check_release "The README's meter" "$(example 1)" "1.5 bits, like 2.8 equally common keys (exact)"

check_release "The README's watch" "$(example 2)" "window 9 lost variety
free tickets came at least 10000 times"

demo=$(sed 's|^import variety|import my/variety|' "$package/demo/main.stet")
verdicts='learning,learning,learning,steady,lost,still lost,recovered,lost,still lost'
check_release "The demo" "$demo" "$(echo "$verdicts" | tr , '\n')" 's/.*): //; s/,.*//'

check_release "Rounded bits" \
  "$(watch_program 'Watch<Text>.new(1024, 20_000, 3, 2.0)' 180_000 '"p {at % 500}"' \
    'report.reading.bits.to_fixed(2)')" \
  "$(yes 8.97 | head -n 9)"

check_release "Rounded equivalent keys" \
  "$(watch_program 'Watch<Int>.new(1024, 20_000, 3, 2.0)' 180_000 'at % 500' \
    'report.reading.equivalent_keys.to_fixed(1)')" \
  "$(yes 500.0 | head -n 9)"

check_release "A rounded constant" \
  "$(watch_program 'Watch<Int>.new(1024, 10_000, 3, 1.0)' 50_000 'at % 500' \
    '"{report.number} {1.5.to_fixed(1)}"')" \
  "$(printf '%s 1.5\n' 1 2 3 4 5)"

# Takes a type of key, and a key made from the byte `at`. The program makes every call there is.
every_call_program() {
  cat <<END
import random
import my/variety { Meter, Reading, Watch }

data Visit { page: Text, code: u8 }

fn key_of(at: u8) -> $1 { $2 }

fn print_bits(reading: Reading?) {
  if reading is some(known) { Console.print(known.bits.to_fixed(2)) }
}

fn main() {
  var meter = Meter<$1>.new(8), watch = Watch<$1>.new(8, 6, 3, 1.0)
  var rng = random.new(Random.below(Int.max_value()))
  watch.set_drop(2.0)
  watch.set_history(1)
  watch.relearn()
  for at in [0, 0, 0, 1, 0, 0, 0, 1] {
    meter.add(key_of(u8(at)), rng.next())
    print_bits(watch.add(key_of(u8(at)), rng.next())?.reading)
  }

  print_bits(watch.unfinished_reading())
  print_bits(meter.reading())
  Console.print("{meter.is_exact()} {meter.exact_count(key_of(1)) == 2}")
  Console.print("{meter.dominant_key()?.key == key_of(0)}")
}
END
}

check_every_call() {
  check_release "Every call with $1 keys" "$(every_call_program "$1" "$2")" \
    "$(printf '%s\n' 0.65 1.00 0.81 'true true' true)"
}

check_every_call Int 'Int(at)'
check_every_call Text '"key {at}"'
check_every_call Char 'Char(at)'
check_every_call '(Text, u8)' '("home", at)'
check_every_call Visit 'Visit { page: "home", code: at }'

exit $status

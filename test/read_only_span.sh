#!/bin/sh
# A caller that changes a span's field mustn't compile. It runs in the package's folder.
set -eu

mkdir -p tmp
caller=tmp/span_caller.stet
trap 'rm -f "$caller"' EXIT

# Checks a program that imports the package and has this statement.
check_caller() {
  cat > "$caller" <<END
import array_slice { Span }

fn main() {
  var span = Span(1, 1, 3)
  $1
  Console.print("{span}")
}
END
  stet check "$caller" 2>&1
}

# The same program compiles if it makes a new span, so only the statement can be at fault below.
check_caller 'span = Span(span.start, span.step, span.count - 1)'

for change in 'span.count -= 1' 'span.start = 2' 'span.step = 2'; do
  if report=$(check_caller "$change"); then
    echo "this compiled: $change"
    exit 1
  fi

  case $report in
    *"$caller:5:3: error: private-field"*) ;;
    *) echo "$change was refused for another reason: $report"; exit 1 ;;
  esac
done

import ../tests/console { printed_lines }

test "it prints what its comments say" with console {
  expect main() == 0
  expect printed_lines() == ["0: sample 0", "4: sample 4", "16: sample 16", "missed [8, 12]"]
}

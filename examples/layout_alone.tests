import ../tests/console { printed_lines }

test "it prints what its comments say" with console {
  main()
  expect printed_lines() == ["write item 12 to slot 3", "slot 3 has item 12"]
}

import ../tests/console { printed_lines }

test "each spacing is close to the time that it favors" with console {
  expect main() == 0

  lines = printed_lines()
  expect lines.size == 15
  expect [lines[0], lines[5], lines[10]] == ["even spacing", "recent spacing", "start spacing"]
  expect lines[3] == "  nearest to day 16 at 01:40: 10.0 °C on day 16 at 02:40"
  expect lines[9] == "  nearest to day 30 at 22:20: 12.4 °C on day 30 at 22:20"
  expect lines[12] == "  nearest to day 1 at 01:40: 6.4 °C on day 1 at 01:40"
}

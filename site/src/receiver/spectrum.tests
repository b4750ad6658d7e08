import ../broadcast/air { Line }

test "a column shows its strongest line, and lines outside the picture are left out" {
  lines = [(6_095_999, 900), (6_096_000, 50), (6_100_100, 70), (6_100_900, 30), (6_104_000, 900)]
  now = Air { tick: 0, lines: lines.map(((hz, level)) => Line { voice: hz, hz, level }) }
  expect levels(now, Tuning { hz: 6_100_000, span: 8000 }, 8) == [50, 0, 0, 0, 70, 0, 0, 0]
}

expect parse_line("90,2.5") == Reading { minute: 90, flow: 2.5 }
expect parse_line(" 0 , 1e-3  # dawn") == Reading { minute: 0, flow: 0.001 }
expect parse_line("52596000,100000") == Reading { minute: 52_596_000, flow: 100_000.0 }
expect parse_line(each("", "  ", "# a storm", "minute,flow", "Minute, Flow")) is none

expect parse_line(each("90", "90 2.5")) fails :no_comma

expect parse_line(
  each(",1", "-1,1", "1.5,1", "52596001,1", "99999999999999999999,1")
) fails :bad_minute

expect parse_line(
  each("1,", "1,-0.1", "1,100000.1", "1,nan", "1,inf", "1,1e999", "1,2,3")
) fails :bad_flow

test "a reading that's written out reads back the same" (reading: Reading) {
  expect parse_line("{reading.minute},{reading.flow}") == reading
}

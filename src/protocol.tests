expect parse(" show ") == :show

expect parse("place stall tacos 1 2 3 4")
  == :change(:put(:place("tacos", :stall, Rect { x: 1, y: 2, width: 3, height: 4 })))

expect parse("drag move tacos 1 2") == :drag(:move("tacos", 1, 2, none))
expect parse("drag remove tacos") fails BadLine.usage

expect parse("place tent tacos 1 2 3 4") fails BadLine.kind
expect parse("place stall Tacos! 1 2 3 4") fails BadLine.name
expect parse("place stall tacos -1 2 3 4") fails BadLine.number
expect parse("place stall tacos 1 2 0 4") fails BadLine.number
expect parse("place stall tacos 1 2 3 99999999999999999999") fails BadLine.number
expect parse("target main flow 0") fails BadLine.number
expect parse("target main speed 5") fails BadLine.usage
expect parse("people main 1000000") == :change(:set_people("main", 1_000_000))
expect parse("people main 1000001") fails BadLine.number
expect parse("people Main 5") fails BadLine.name
expect parse("people main") fails BadLine.usage
expect parse("clear-limit 86400") == :change(:set_clear_limit(86_400))
expect parse("clear-limit 0") fails BadLine.number
expect parse("clear-limit") fails BadLine.usage
expect parse("place stall tacos") fails BadLine.usage
expect parse("") fails BadLine.usage
expect parse([0xff]) fails BadLine.unknown

test "no line makes the parser panic" (line: List<u8>) {
  _ = parse(line) catch _ { return }
}

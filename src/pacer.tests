expect parse(" 1 ") == Pace { window: 1, max_waits: Map() }

expect parse("1000000 a=1 b.2=60000")
  == Pace { window: 1_000_000, max_waits: Map.of_pairs([("a", 1ms), ("b.2", 60s)]) }

expect parse("9 a=1 b=1 c=1 d=1 e=1 f=1 g=1 h=1") is not none
expect parse("9 a=1 b=1 c=1 d=1 e=1 f=1 g=1 h=1 i=1") is none
expect parse("9 {"a".repeat(32)}=1") is not none
expect parse("9 {"a".repeat(33)}=1") is none
expect parse(each("", "+9", "9 9", "a=1", "9 =1", "9 a=", "9 A=1", "9 a=1-2", "9 a=1=2")) is none

expect parse_dial("join abc 9 | a both") == :join("abc", "9 | a both")
expect parse_dial("join abc") is none
expect parse_dial("opened 9") is none

expect next_command("pin") is none
expect next_command("ping\r\nbye\n") == (:ping, 6)
expect next_command("ping twice\n") fails :bad_command
expect next_command([255, '\n']) fails :bad_command
expect next_command("ping".pad_end(max_line_size) + "\n") == (:ping, max_line_size + 1)
expect next_command("ping".pad_end(max_line_size + 1)) fails :too_long

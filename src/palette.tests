fn sent_to_16_colors(shade: Color) -> Text {
  tui.format_runs([tui.Run { text: "━", style: Style { color: ink(shade) } }], :ansi16)
}

test "blue isn't drawn as cyan on a terminal with 16 colors" {
  expect sent_to_16_colors(:blue) != sent_to_16_colors(:cyan)
}

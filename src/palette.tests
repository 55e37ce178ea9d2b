fn sent_to_16_colors(shade: Color) -> Text {
  tui.format_runs([tui.Run { text: "━", style: Style { color: ink(shade) } }], :ansi16)
}

test "blue isn't drawn as cyan on a terminal with 16 colors" {
  expect sent_to_16_colors(:blue) != sent_to_16_colors(:cyan)
}

// The style that a terminal with 16 colors ends up showing.
fn in_16_colors(style: Style) -> Style {
  var terminal = tui.Pane.new(2, 1, 0)
  _ = terminal.push(tui.format_runs([tui.Run { text: "x", style }], :ansi16))
  terminal.row(0)[0].style
}

test "each color of light is its own bright color, of the 16" {
  // They're numbered from 8, with 1 for red, 2 for green and 4 for blue.
  (shade, number) = each(
    (Color.red, u8(9)),
    (:green, 10),
    (:yellow, 11),
    (:blue, 12),
    (:magenta, 13),
    (:cyan, 14),
    (:white, 15),
  )
  background = each(night, carpet, red_patch, glass.background)
  seen = in_16_colors(Style { color: ink(shade), background })
  expect seen.color == :numbered(number) and seen.color != seen.background
}

// A line of styled text, which is what every page is made of.
import extra/tui { Run, Style }
import ./palette

pub type Line = List<Run>

pub fn line(text: Str, style: Style = palette.plain) -> Line { [Run { text, style }] }

// Names some keys, each with what it does.
pub fn help_line(keys: [(Str, Str)]) -> Line {
  keys.flat_map(((key, action)) => line(key) + line(" {action}   ", palette.muted))
}

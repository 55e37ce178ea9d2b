// Light is a mixture of three primaries, each of which is either there or not.

pub type Primary = red | green | blue

pub table Color | has_red: Bool | has_green: Bool | has_blue: Bool | letter: Char {
  dark          | false         | false           | false          | '-'
  red           | true          | false           | false          | 'R'
  green         | false         | true            | false          | 'G'
  blue          | false         | false           | true           | 'B'
  yellow        | true          | true            | false          | 'Y'
  cyan          | false         | true            | true           | 'C'
  magenta       | true          | false           | true           | 'M'
  white         | true          | true            | true           | 'W'
}

pub fn Color.has(self, primary: Primary) -> Bool {
  match primary {
    :red => @has_red
    :green => @has_green
    :blue => @has_blue
  }
}

pub table mix(red: Bool, green: Bool, blue: Bool) -> Color {
  false | false | false => :dark
  true  | false | false => :red
  false | true  | false => :green
  false | false | true  => :blue
  true  | true  | false => :yellow
  false | true  | true  => :cyan
  true  | false | true  => :magenta
  true  | true  | true  => :white
}

claim every color: Color { mix(color.has_red, color.has_green, color.has_blue) == color }

import ./color { Color, Primary }
import ./light

fn page() -> Text {
  lines().map(runs => runs.map(run => run.text).join("")).join("\n")
}

test "the rules page gives the mixtures that the game makes" {
  shade = each(Color.yellow, :cyan, :magenta)
  parts = Primary.all.filter(primary => shade.has(primary)).map(primary => Text(primary.name))
  expect page().contains("{parts.join(" + ")} is {shade.name}")
}

test "the rules page gives the sides that a prism sends red and blue to" {
  sides = [Primary.red, :blue].map(
    primary => if light.way_out(:piece(:prism(:north)), primary, :north) == :west {
      "left"
    } else {
      "right"
    }
  )
  expect page().contains("red to its {sides[0]} and blue to its {sides[1]}")
}

// Traces the sunbeam. No piece changes one primary into another or sends one two ways, so each
// primary follows a single path of its own, and the colors that you see are where those overlap.
import ./color { Color, Primary }
import ./floor { Floor, Slant, Tile }
import ./grid { Heading, Square }

// Light that arrives at a square, traveling this way.
pub data Ray { square: Square, heading: Heading }

const ray_count = 4 * grid.square_count

fn Ray.index(self) -> Int { 4 * @square.index() + Int(@heading) }

table reflected(slant: Slant, heading: Heading) -> Heading {
  :rising  | :north => :east
  :rising  | :east  => :north
  :rising  | :south => :west
  :rising  | :west  => :south
  :falling | :north => :west
  :falling | :east  => :south
  :falling | :south => :east
  :falling | :west  => :north
}

// Returns the way that a primary leaves a tile, or none if the tile stops it.
pub fn way_out(tile: Tile, primary: Primary, heading: Heading) -> Heading? {
  claim (result is none)
    == (tile is :furniture(_) or (tile is :piece(:filter(passed)) and not passed.has(primary)))
  claim if result is some(out) {
    match tile {
      :piece(:mirror(:rising)) => out.across == -heading.down and out.down == -heading.across
      :piece(:mirror(:falling)) => out.across == heading.down and out.down == heading.across
      :piece(:prism(tip)) => (primary == :red) == (out.right == tip)
        and (primary == :green) == (out == tip)
        and (primary == :blue) == (out.left == tip)
      else => out == heading
    }
  }

  match tile {
    :empty | :ornament(_) => heading
    :furniture(_) => none
    :piece(:mirror(slant)) => reflected(slant, heading)
    :piece(:filter(passed)) => if passed.has(primary) { heading } else { none }
    :piece(:prism(tip)) => match primary {
      :red => tip.left
      :green => tip
      :blue => tip.right
    }
  }
}

// Returns where a primary goes next, or none if a tile, a wall or the dog stops it.
fn next_ray(floor: Floor, dog: Square?, primary: Primary, ray: Ray) -> Ray? {
  claim every next: Ray {
    (result == next)
      == (ray.square != dog
        and way_out(floor.at(ray.square), primary, ray.heading) == next.heading
        and ray.square.neighbor(next.heading) == next.square)
  }

  if ray.square == dog { return none }
  heading = try way_out(floor.at(ray.square), primary, ray.heading)
  Ray { square: try ray.square.neighbor(heading), heading }
}

// The rays start with the sunbeam, each leads to the next, and none is left out: the last one is
// stopped, or else closes a loop.
pub spec fn is_whole_path(
  rays: [Ray],
  floor: Floor,
  sunbeam: Ray,
  dog: Square?,
  primary: Primary,
) -> Bool {
  rays.size > 0
    and rays[0] == sunbeam
    and (every at in 1..rays.size { next_ray(floor, dog, primary, rays[at - 1]) == rays[at] })
    and (if next_ray(floor, dog, primary, rays[rays.size - 1]) is some(next) { rays.has(next) })
}

fn trace_path(floor: Floor, sunbeam: Ray, dog: Square?, primary: Primary) -> List<Ray> {
  claim terminates
  claim is_whole_path(result, floor, sunbeam, dog, primary)

  var rays: List<Ray> = [sunbeam], last = sunbeam
  var is_traced = [false; ray_count]
  is_traced[sunbeam.index()] = true
  while next_ray(floor, dog, primary, last) is some(next) and not is_traced[next.index()] {
    invariant rays.size > 0 and rays[0] == sunbeam and rays[rays.size - 1] == last
    invariant every at in 1..rays.size { next_ray(floor, dog, primary, rays[at - 1]) == rays[at] }
    invariant every ray: Ray {
      if is_traced[ray.index()] { rays.has(ray) }
    }

    decreases is_traced.count(is_done => not is_done)

    is_traced[next.index()] = true
    rays.push(next)
    last = next
  }

  rays
}

pub type Light { red: List<Ray>, green: List<Ray>, blue: List<Ray> }

// `dog` is none for the light as it would be with the dog out of the way.
pub fn Light.new(floor: Floor, sunbeam: Ray, dog: Square?) -> Light {
  claim terminates
  claim every primary: Primary {
    is_whole_path(result.path(primary), floor, sunbeam, dog, primary)
  }

  Light {
    red: trace_path(floor, sunbeam, dog, :red),
    green: trace_path(floor, sunbeam, dog, :green),
    blue: trace_path(floor, sunbeam, dog, :blue),
  }
}

pub fn Light.path(self, primary: Primary) -> [Ray] {
  match primary {
    :red => @red
    :green => @green
    :blue => @blue
  }
}

pub spec fn Light.reaches(self, primary: Primary, square: Square) -> Bool {
  any ray in @path(primary) { ray.square == square }
}

// The mixture of all the light that reaches a square, from any side.
pub fn Light.color_at(self, square: Square) -> Color {
  claim every primary: Primary { result.has(primary) == @reaches(primary, square) }

  color.mix(
    @red.any(ray => ray.square == square),
    @green.any(ray => ray.square == square),
    @blue.any(ray => ray.square == square),
  )
}

// The mixture of the light that reaches a square from one side.
pub fn Light.color_of(self, ray: Ray) -> Color {
  color.mix(@red.has(ray), @green.has(ray), @blue.has(ray))
}

// Whether an ornament on this square that needs this color is lit.
pub fn Light.lights(self, square: Square, needed: Color) -> Bool {
  claim result == every primary: Primary { needed.has(primary) == @reaches(primary, square) }

  @color_at(square) == needed
}

// What draws the sleeping dog, and what wakes it.
import ./color
import ./floor { Floor }
import ./grid { Heading, Square }
import ./light { Light, Ray }

// How many steps away the dog can feel a red patch.
pub const reach = 3

type Steps = Int where 0 <= it <= reach

pub data Dog { square: Square, facing: Heading }

pub spec fn Dog.has_light_in_face(self, beams: Light) -> Bool {
  any primary: color.Primary {
    any ray in beams.path(primary) { ray.square == @square and ray.heading.opposite == @facing }
  }
}

// Light on its back or its flanks doesn't bother it.
pub fn Dog.is_woken_by(self, beams: Light) -> Bool {
  claim result == @has_light_in_face(beams)

  beams.color_of(Ray { square: @square, heading: @facing.opposite }) != :dark
}

// Returns the square that one step leads to, or none if a wall or anything else is in the way.
pub fn step_from(tiles: Floor, from: Square, heading: Heading) -> Square? {
  claim if result is some(to) { grid.distance(from, to) == 1 and tiles.at(to) is :empty }
  claim every to: Square {
    (result == to) == (from.neighbor(heading) == to and tiles.at(to) is :empty)
  }

  to = try from.neighbor(heading)
  if tiles.is_empty(to) { to } else { none }
}

pub fn is_warm(beams: Light, square: Square) -> Bool { beams.color_at(square) == :red }

// Some walk of at most this many steps ends on a red patch.
pub spec fn is_warmth_within(tiles: Floor, beams: Light, from: Square, steps: Int) -> Bool {
  if beams.color_at(from) == :red { return true }
  steps > 0 and any heading: Heading {
    step_from(tiles, from, heading) is some(to) and is_warmth_within(tiles, beams, to, steps - 1)
  }
}

fn finds_warmth(tiles: Floor, beams: Light, from: Square, steps: Steps) -> Bool {
  claim result == is_warmth_within(tiles, beams, from, steps)

  if is_warm(beams, from) { return true }
  steps > 0
    and Heading.all.any(
      heading => step_from(tiles, from, heading) is some(to)
        and finds_warmth(tiles, beams, to, steps - 1)
    )
}

spec fn Dog.leads_to_warmth(
  self,
  tiles: Floor,
  beams: Light,
  heading: Heading,
  more_steps: Int,
) -> Bool {
  step_from(tiles, @square, heading) is some(to) and is_warmth_within(tiles, beams, to, more_steps)
}

// 0 is the dog's first choice.
spec fn Dog.preference(self, heading: Heading) -> Int {
  if heading == @facing { return 0 }
  if heading == @facing.left { return 1 }
  if heading == @facing.right { 2 } else { 3 }
}

// Returns the first step of a shortest walk to a red patch, or none if the dog is on one or none
// is in reach. Between equal walks it goes straight on, or else left, right or back.
pub fn Dog.step_to_warmth(self, tiles: Floor, beams: Light) -> Heading? {
  claim (result is none)
    == (beams.color_at(@square) == :red or not is_warmth_within(tiles, beams, @square, 3))

  // However far the nearest patch is, it's a step nearer afterward.
  claim if result is some(heading) {
    step_from(tiles, @square, heading) is some(to) and every steps in 1..=reach {
      if is_warmth_within(tiles, beams, @square, steps) {
        is_warmth_within(tiles, beams, to, steps - 1)
      }
    }
  }

  // No way that it would rather go is as short.
  claim if result is some(heading) {
    every other: Heading {
      every steps in 0..reach {
        if @preference(other) < @preference(heading)
            and @leads_to_warmth(tiles, beams, other, steps) {
          steps > 0 and @leads_to_warmth(tiles, beams, heading, steps - 1)
        }
      }
    }
  }

  if is_warm(beams, @square) { return none }
  for steps_left in 0..reach {
    for heading in [@facing, @facing.left, @facing.right, @facing.opposite] {
      to = step_from(tiles, @square, heading) else continue
      if finds_warmth(tiles, beams, to, steps_left) { return heading }
    }
  }

  none
}

// The squares on which the dog would feel a red patch.
pub fn Dog.squares_in_reach(self, tiles: Floor) -> List<Square> {
  var found: List<Square> = [@square]
  for _ in 0..reach {
    for from in copy found {
      for heading in Heading.all {
        if step_from(tiles, from, heading) is some(to) { found.push_unique(to) }
      }
    }
  }

  found
}

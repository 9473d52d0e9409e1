// Measures a few things that were scanned as they lay, and picks a wrapper for each.

import snug
import vectors { Vec3, vec3 }

// A spot on a scanned thing, in centimeters.
data Mark { name: Text, at: Vec3<F64> }

// The scanner's axes don't line up with anything on the table.
fn scanned(name: Str, x: F64, y: F64, z: F64) -> Mark {
  at = vec3(0.64, 0.48, -0.6) * x + vec3(-0.6, 0.8, 0.0) * y + vec3(0.48, 0.36, 0.8) * z
  Mark { name, at: at + vec3(40.0, 25.0, 10.0) }
}

fn book() -> List<Mark> {
  var marks: List<Mark> = [scanned("bookmark", 12.0, 8.0, 1.5)]
  for (name, z) in [("back cover", 0.0), ("front cover", 3.0)] {
    for (x, y) in [(0.0, 0.0), (24.0, 0.0), (24.0, 16.0), (0.0, 16.0)] {
      marks.push(scanned(name, x, y, z))
    }
  }

  marks
}

fn baguette() -> List<Mark> {
  var marks: List<Mark> = [scanned("left tip", 0.0, 0.0, 0.0), scanned("right tip", 60.0, 0.0, 0.0)]
  for x in [3.0, 57.0] {
    for degrees in 0..360 by 30 {
      angle = F64(degrees).to_radians()
      marks.push(scanned("crust", x, 3.0 * angle.cos(), 3.0 * angle.sin()))
    }
  }

  marks
}

fn postcard() -> List<Mark> {
  [(0.0, 0.0), (14.8, 0.0), (14.8, 10.5), (0.0, 10.5)].map(((x, y)) => scanned("corner", x, y, 0.0))
}

fn report(title: Str, marks: [Mark]) {
  fits = snug.compare(marks, mark => mark.at)
  (box, capsule) = (fits.tilted_box, fits.capsule.shape)
  Console.print("{title} ({box.layout.name})")

  for wrapper in snug.Wrapper.all {
    size = match wrapper {
      :upright_box => sides(fits.upright_box.shape)
      :tilted_box => sides(box.shape)
      :capsule => "{capsule.full_length().to_fixed(1)} long, radius {capsule.radius.to_fixed(1)}"
    }

    volume = fits.volume(wrapper).to_fixed(0).pad_start(6)
    verdict = if wrapper == fits.tightest { "  <- tightest" } else { "" }
    Console.print("  {wrapper.name.pad_end(12)}{size.pad_end(24)}{volume} cm3{verdict}")
  }

  names = Set.of(box.touching.map(index => marks[index].name)).keys()
  Console.print("  the tilted box touches: {names.join(", ")}")
}

fn sides(box: snug.Cuboid) -> Text { box.dimensions().map(side => side.to_fixed(1)).join(" x ") }

fn main() {
  report("book", book())
  report("baguette", baguette())
  report("postcard", postcard())
}

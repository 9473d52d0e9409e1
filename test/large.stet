// Wraps a million points of each of several shapes, and checks the answers that are known for them.

import math { pi }
import random { Rng }
import snug { Layout, Wrapper }
import vectors { Vec3, vec3 }

const count = 1_000_000

// The ball is the slowest, since every point of it is on the outside.
table Cloud | layout: Layout | tightest: Wrapper {
  brick     | :solid         | :tilted_box
  ball      | :solid         | :capsule
  ring      | :flat          | :tilted_box
  line      | :straight      | :tilted_box
  repeats   | :single_point  | :upright_box
}

fn point_of(cloud: Cloud, edit rng: Rng) -> Vec3<F64> {
  angle = 2.0 * pi * rng.float()
  local = match cloud {
    :brick => vec3(5.0 * rng.float(), 3.0 * rng.float(), 2.0 * rng.float())
    :ball => vec3(rng.normal(), rng.normal(), rng.normal()).normalize_or_zero()
    :ring => vec3(angle.cos(), angle.sin(), 0.0)
    :line => vec3(rng.float(), 0.0, 0.0)
    :repeats => vec3(1.0, 2.0, 3.0)
  }

  vec3(0.64, 0.48, -0.6) * local.x
    + vec3(-0.6, 0.8, 0.0) * local.y
    + vec3(0.48, 0.36, 0.8) * local.z
}

// The most that the tightest wrapper could need.
table volume_limit(cloud: Cloud) -> F64 {
  :brick => 30.0
  :ball  => 4.0 / 3.0 * pi
  else   => 0.0
}

fn main() -> u8 {
  var rng = random.new(1), status: u8 = 0
  for cloud in Cloud.all {
    points = List.filled_by(count, _ => point_of(cloud, edit rng))
    start = Clock.monotonic()
    fits = snug.compare(points, point => point)
    elapsed = Clock.monotonic() - start

    is_right = fits.tilted_box.layout == cloud.layout
      and fits.tightest == cloud.tightest
      and fits.volume(fits.tightest) <= volume_limit(cloud) + 1e-8
      and points.all(p => fits.tilted_box.shape.contains(p) and fits.capsule.shape.contains(p))

    Console.print("{cloud.name}: {if is_right { "right" } else { "WRONG" }} in {elapsed}")
    if not is_right { status = 1 }
  }

  status
}

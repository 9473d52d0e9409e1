import random { Rng }
import vectors { vec3 }
import ../tests/model { slow_groups }
import ../tests/samples { GridPoint, direction, on_grid, tilted }

type Halves = Int where 1 <= it <= 12

test "members are grouped as trying every pair would" (
  grid: List<(GridPoint, Bool)>,
  halves: Halves,
) {
  points = on_grid(grid.map(entry => entry.0))
  members = List.filled_by(points.size, i => i).filter(i => grid[i].1)
  length = F64(halves) / 2.0
  expect of(points, members, Gap(length)) == slow_groups(points, members, length)
}

type Scene = fog | lattice | clumps | sheets | pit_in_shell | fading_line

fn point_of(scene: Scene, edit rng: Rng) -> Vector {
  match scene {
    :fog => vec3(rng.float(), rng.float(), rng.float()) * 10.0
    :lattice => vec3(F64(rng.below(12)), F64(rng.below(12)), F64(rng.below(12)))
    :clumps => vec3(F64(rng.below(4)), F64(rng.below(3)), 0.0) * 1.35 + direction(edit rng) * 0.2
    :sheets => vec3(rng.float(), rng.float(), F64(rng.below(3)) * 1.005 + rng.float() * 0.006)
    :pit_in_shell => direction(edit rng) * (if rng.below(4) == 0 { 1.00999 } else { 0.01 })
    :fading_line => vec3((0.9).powi(rng.below(400)) * 1000.0, 0.0, 0.0)
  }
}

test "so are scenes that need a deep tree" {
  (scene, seed) = (each(Scene.all), each(0..8))
  var rng = random.new(seed)
  level = List.filled_by(300 + 60 * seed, _ => point_of(scene, edit rng))
  points = if scene is :lattice { level } else { tilted(level, seed) }
  members = List.filled_by(points.size, i => i)
  for length in [0.05, 0.7, 1.0, 1.5, 5000.0] {
    expect of(points, members, Gap(length)) == slow_groups(points, members, length)
  }
}

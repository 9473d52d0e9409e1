import snug
import vectors { vec3 }

data Rivet { name: Text, x: F64, y: F64, z: F64 }

test "an upright box has the points' ranges, and names the point on each face" {
  rivets = [
    Rivet { name: "middle", x: 2.0, y: 3.0, z: 4.0 },
    Rivet { name: "west", x: 1.0, y: 3.0, z: 4.0 },
    Rivet { name: "east", x: 3.0, y: 3.0, z: 4.0 },
    Rivet { name: "south", x: 2.0, y: 0.0, z: 4.0 },
    Rivet { name: "north", x: 2.0, y: 6.0, z: 4.0 },
    Rivet { name: "bottom", x: 2.0, y: 3.0, z: 2.0 },
    Rivet { name: "top", x: 2.0, y: 3.0, z: 6.0 },
  ]

  box = snug.fit_upright_box(rivets, rivet => vec3(rivet.x, rivet.y, rivet.z))
  expect box.center() == vec3(2.0, 3.0, 4.0)
  expect box.size() == [2.0, 6.0, 4.0] and box.dimensions() == [6.0, 4.0, 2.0]
  expect box.volume() == 48.0
  expect box.corners()[0] == vec3(1.0, 0.0, 2.0) and box.corners()[5] == vec3(3.0, 0.0, 6.0)

  names = box.faces().map(face => rivets[face.point].name)
  expect names == ["west", "east", "south", "north", "bottom", "top"]
  for face in box.faces() {
    rivet = rivets[face.point]
    expect face.center == vec3(rivet.x, rivet.y, rivet.z)
    expect box.contains(face.center) and not box.contains(face.center + face.normal * 1e-9)
  }
}

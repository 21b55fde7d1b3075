import ./geometry { v3 }
import ./model { BadInput }

const corners = "v 0 0 0\nv 1 0 0\nv 1 1.5 0\nv 0 1 -2e1\n"

test "reads each way of writing a corner" {
  shape = parse("\u{feff}{corners}vn 0 0 1\r\n\nf 1 2/7 3//1 # first\nf -4/1/1 -3 -2 -1")
  expect shape.vertices[3] == v3(0, 1, -20)
  expect shape.faces == [[0, 1, 2], [0, 1, 2, 3]]
}

test "a face belongs to its object, its groups and its material" {
  shape = parse("{corners}o hat\ng top left\nf 1 2 3\ng hat\nusemtl Red foam\nf 1 3 4")
  expect shape.groups.get("hat") == [0, 1]
  expect shape.groups.get("left") == [0]
  expect shape.groups.get("Red foam") == [1]
}

expect parse("v 1 2") fails BadInput { message: "line 1: a vertex needs three numbers" }
expect parse("v 1 2 nan") fails BadInput { message: "line 1: a vertex needs three numbers" }
expect parse("{corners}f 1 2 5") fails BadInput { message: "line 5: there is no vertex 5" }
expect parse("{corners}f 0 1 2") fails BadInput { message: "line 5: there is no vertex 0" }
expect parse("{corners}f 1 2 3 \\\n") fails BadInput { message: "line 5: there is no vertex \\" }
expect parse("f 1 2") fails BadInput { message: "line 1: a face needs at least three corners" }

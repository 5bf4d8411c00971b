import ./layout { blank }
import ./sketches { blank_with, patch, post, slope, straight }

fn shelf_of(count: Int) -> Shelf {
  var shelf = Shelf()
  for i in 0..count { expect shelf.add("{i}", MadeHole("Hole {i}", blank)) }
  shelf
}

test "a 31st hole is refused, until one has been deleted" {
  var shelf = shelf_of(30)
  expect not shelf.add("new", MadeHole("New", blank)) and shelf == shelf_of(30)
  shelf.remove("3")
  expect shelf.add("new", MadeHole("New", blank))
  expect shelf.holes.keys()[..4] == ["0", "1", "2", "4"] and shelf.holes.keys().last() == "new"
}

test "a change doesn't bring back a hole that's been deleted" {
  var shelf = shelf_of(1)
  shelf.apply("gone", :rename("Back"))
  expect shelf == shelf_of(1)
}

test "holes are read back as they were saved" (holes: [SavedHole; 3]) {
  shelf = Shelf { holes: Map.of([0, 1, 2], i => ("{i}", holes[i])) }
  expect Shelf.from_saved(shelf.to_saved()) == shelf
}

const first_saved = `{"id":"a","hole":{"name":"Two\nlines","layout":{"rails":6,"tee":{"x":20,"y":50},"cup":{"x":180,"y":50},"pieces":[{"center":{"x":100,"y":50},"form":{"patch":["custard",{"width":40,"height":120}]}},{"center":{"x":60,"y":20},"form":{"slope":[{"width":20,"height":10},-90,25]}},{"center":{"x":150,"y":80},"form":"post"}]},"par":{"strokes":3,"putts":[{"line":0,"strength":25},{"line":0,"strength":43}]}}}`

test "a hole that the first version saved still opens, with its par" {
  hole = Shelf.from_saved(first_saved)?.get("a") else panic("it wasn't read")
  expect hole.layout == blank_with([
    patch(:custard, 5.0, 2.5, 2.0, 6.0), slope(3.0, 1.0, 1.0, 0.5, -90, 25), post(7.5, 4.0),
  ])
  expect hole.name == "Two\nlines" and hole.par?.putts == straight([25, 43])
}

test "a hole that's cut short, or breaks a limit, doesn't take the others with it" {
  others = shelf_of(2).to_saved().lines()
  var damaged = List.filled_by(first_saved.size, size => Text(first_saved.first_bytes(size)))
  for (from, to) in [("custard", "jam"), (`"x":20`, `"x":201`), (":40", ":9"), (",25]", ",31]")] {
    damaged.push(first_saved.replace(from, to))
  }

  for line in damaged {
    expect Shelf.from_saved("{others[0]}\n{line}\n{others[1]}") == shelf_of(2)
  }
}

test "a hole whose saved par isn't true is kept without it" {
  hole = Shelf.from_saved(first_saved.replace(`"strokes":3`, `"strokes":2`))?.get("a")
  expect hole?.layout.pieces.size == 3 and hole?.par is none
}

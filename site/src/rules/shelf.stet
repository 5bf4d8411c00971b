// The holes that a player has made, oldest first.
import json { Json }
import ./made { Change, MadeHole, SavedHole }

pub const max_holes = 30

pub type HoleId = Text

// A hole's par is checked as it's taken down, so a full shelf doesn't slow the course.
pub type Shelf { pub readonly holes: Map<HoleId, SavedHole> = Map() }
  claim @holes.size <= max_holes
  claim every method except [remove] {
    every id, _ in old @holes { @holes.has(id) }
  }

pub Shelf is Json

pub fn Shelf.new() -> Shelf { Shelf {} }

data Entry { id: HoleId, hole: SavedHole }
Entry is Json

// Each hole has a line of its own, so that no damage to it can spread to the others.
pub fn Shelf.to_saved(self) -> Text {
  @holes.map((id, hole) => json.encode(Entry { id, hole })).join("\n")
}

pub fn Shelf.from_saved(text: Str) -> Shelf? {
  var holes = Map<HoleId, SavedHole>()
  for line in text.lines() {
    entry = json.decode_saved<Entry>(line) catch _ { continue }
    if holes.size < max_holes { holes[entry.id] = entry.hole }
  }

  Shelf { holes }
}

spec fn Shelf.differs_only_on(self, before: Shelf, id: HoleId) -> Bool {
  every other: HoleId { other == id or @holes.get(other) == before.holes.get(other) }
}

pub fn Shelf.get(self, id: HoleId) -> MadeHole? { @holes.get(id)?.checked() }

// Returns false if the hole is refused.
pub fn Shelf.add(edit self, id: HoleId, hole: MadeHole) -> Bool {
  claim result == ((old @holes).size < 30 and not (old @holes).has(id))
  claim if result {
    @holes.get(id) == hole.saved() and @differs_only_on(old self, id)
  } else {
    identical(self, old self)
  }

  if @holes.size >= max_holes or @holes.has(id) { return false }
  @holes[id] = hole.saved()
  true
}

// A hole that another tab has deleted stays deleted.
pub fn Shelf.apply(edit self, id: HoleId, change: Change) {
  claim @differs_only_on(old self, id) and @holes.has(id) == (old @holes).has(id)

  var hole = @get(id) else return
  hole.apply(change)
  @holes[id] = hole.saved()
}

pub fn Shelf.remove(edit self, id: HoleId) {
  claim not @holes.has(id) and @differs_only_on(old self, id)

  @holes.retain((other, _) => other != id)
}

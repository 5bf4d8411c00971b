import bytes { Bytes }
import ./lanes { fingerprint }
import ./layout { Layout }
import ./made { Par }
import ./piece { Piece }
import ./shot { Aim }
import ./sketches { blank_with, patch, post, slope, spot, straight }

pub const creme = SavedHole {
  name: "Crème & <brûlée> #1?",
  layout: blank_with([patch(:custard, 5.0, 2.5, 2.0, 6.0)]),
  par: Par { strokes: 3, putts: straight([25, 43]) },
}

// A code that's well formed, whether or not its hole is any good.
pub fn forged(saved: SavedHole) -> Text { code_of(saved) }

pub const first_sent = "Oyu2d4PfMD5tPrZXQ3LDqG1lICYgPGJyw7tsw6llPiAjMT-CwH_lsaIC_AHK-AAYGQAYKwOE3zB0VFnOhd2hAghBH4eCi634shhkGDLCufPAfiyC_26Y-xh4GCiCi634shQYMoKLrfiyGLQYMgY"

test "a link that the first version made still opens" {
  expect hole_in(first_sent)?.saved() == creme
}

test "a hole with no par has no link" { expect code_for(MadeHole("Mine", creme.layout)) is none }

test "any hole is read back as it was sent" (saved: SavedHole) {
  expect saved_in(code_of(saved)) == saved
}

test "a link that's cut short, runs on or has any character changed is refused" {
  code = code_of(creme)
  for at in 0..code.size {
    expect hole_in(code[..at]) is none and hole_in(code[at + 1..]) is none
    for other in ["A", "z", "0", "_", "%", "é"] {
      changed = code[..at] + other + code[at + 1..]
      expect changed == code or hole_in(changed) is none
    }
  }

  expect hole_in(code + each("A", "AA", "AAA", "=")) is none
}

test "a well-formed link is refused unless its putts hole out in its par" {
  on_custard = creme.layout.pieces + [patch(:custard, 1.0, 2.5, 1.0, 1.0)]
  saved = each(
    SavedHole { ..creme, layout: blank_with([patch(:blue_gel, 5.0, 2.5, 2.0, 6.0)]) },
    SavedHole { ..creme, layout: blank_with(on_custard) },
    SavedHole { ..creme, layout: Layout { ..creme.layout, tee: spot(0.3, 2.5) } },
    SavedHole { ..creme, par: Par { strokes: 2, putts: straight([25, 43]) } },
    SavedHole { ..creme, par: none },
  )
  expect saved_in(code_of(saved)) == saved and hole_in(code_of(saved)) is none
}

// These are written as a hole is, and have no limits.
data LooseLayout { rails: Int, tee: LooseSpot, cup: LooseSpot, pieces: List<Piece> }
data LooseSpot { x: Int, y: Int }
data LooseHole { name: Text, layout: LooseLayout, par: LoosePar? }
data LoosePar { strokes: Int, putts: List<Aim> }
LooseHole is Bytes

fn opens(hole: LooseHole) -> Bool {
  body = bytes.encode(hole)
  hole_in(codec.base64_url(concat([crc_bytes(body), body]))) is not none
}

fn crc_bytes(body: [u8]) -> List<u8> {
  var sum = List<u8>()
  sum.put_be32(crc.crc32(0, body))
  sum
}

test "a link that breaks a limit is refused, though its putts would hole out" {
  pieces = creme.layout.pieces + List.filled(15, post(5.0, 0.0))
  layout = LooseLayout {
    rails: 6,
    tee: LooseSpot { x: 20, y: 50 },
    cup: LooseSpot { x: 180, y: 50 },
    pieces,
  }

  par = LoosePar { strokes: 9, putts: straight([25, 25, 25, 25, 43]) }
  fullest = LooseHole { name: "a".repeat(30), layout, par }
  expect opens(fullest)
  expect not opens(
    each(
      LooseHole { ..fullest, name: "a".repeat(31) },
      LooseHole { ..fullest, name: "" },
      LooseHole { ..fullest, layout: LooseLayout { ..layout, pieces: pieces + [post(5.0, 0.0)] } },
      LooseHole { ..fullest, layout: LooseLayout { ..layout, rails: 10 } },
      LooseHole { ..fullest, layout: LooseLayout { ..layout, cup: LooseSpot { x: 201, y: 50 } } },
      LooseHole {
        ..fullest,
        par: LoosePar { strokes: 10, putts: straight([3, 25, 25, 25, 25, 43]) },
      },
    )
  )
}

test "the longest code that there can be leaves over 1,000 characters for the site's address" {
  longest = SavedHole {
    name: "🍮".repeat(30),
    layout: Layout {
      rails: 9,
      tee: spot(10.0, 5.0),
      cup: spot(10.0, 5.0),
      pieces: List.filled(16, slope(10.0, 5.0, 10.0, 10.0, -180, 30)),
    },
    par: Par { strokes: 9, putts: List.filled(9, Aim { line: -180, strength: 60 }) },
  }

  expect code_of(longest).size < 900
}

test "no hole's code is that long" (saved: SavedHole) { expect code_of(saved).size < 900 }

// A link is only as good as the shapes that its numbers stand for.
test "a made hole's pieces are shaped as they always were" {
  layout = blank_with([
    patch(:berry_gel, 3.35, 1.15, 0.55, 9.95),
    slope(6.05, 4.0, 1.25, 3.35, -37, 23),
    post(7.15, 0.95),
  ])
  expect fingerprint(layout.hole()) == 1055800067
}

// The part of a link that holds a hole. It has to go on opening for as long as anyone keeps it.
import bytes
import codec
import crc
import ./made { MadeHole, SavedHole }

// A checksum comes first, since damage to the name, or to a piece that the par's putts don't touch,
// would otherwise pass for another hole.
fn code_of(saved: SavedHole) -> Text {
  claim saved_in(result) == saved

  body = bytes.encode(saved)
  var sealed = List<u8>()
  sealed.put_be32(crc.crc32(0, body))
  sealed.extend(body)
  codec.base64_url(sealed)
}

fn saved_in(code: Str) -> SavedHole? {
  sealed = try codec.from_base64_exact(code, codec.base64_url_safe)
  if try sealed.be32(0) != crc.crc32(0, sealed[4..]) { return none }
  bytes.try_decode<SavedHole>(sealed[4..])
}

// A hole has no link until it has a par.
pub fn code_for(hole: MadeHole) -> Text? {
  claim (result is none) == (hole.par is none)
  claim if result is some(code) {
    if hole_in(code) returns opened { opened == hole }
  }

  if hole.par is none { none } else { code_of(hole.saved()) }
}

pub fn hole_in(code: Str) -> MadeHole? {
  claim if result is some(hole) { hole.par is not none }

  hole = (try saved_in(code)).checked()
  if hole.par is none { none } else { hole }
}

// Finds the id in a worker's line that can't be decoded, because it's too long to hold or isn't
// JSON. It takes the line in pieces, and holds just one short member of the outer object.
import json { Json }

const max_member_size = 256

data JustId is Json { id: Int }

pub type IdFinder {
  pub readonly id: Int? = none,
  depth: Int = 0,
  place: Place = :outside,
  member: List<u8> = [],
}

type Place = outside | in_string | after_backslash

pub fn IdFinder.new(first_piece: [u8]) -> IdFinder {
  var finder = IdFinder {}
  finder.add(first_piece)
  finder
}

pub fn IdFinder.add(edit self, piece: [u8]) {
  for byte in piece {
    if @id is not none { return }
    @add_byte(byte)
  }
}

fn IdFinder.add_byte(edit self, byte: u8) {
  // No amount of spacing may make the id's member too long.
  if @place is :outside and byte.is_space() and @member.last() is some(last) and last.is_space() {
    return
  }

  // An id only counts once its member has ended, since a line that's cut off at 12 may have
  // had 123.
  if @place is :outside and @depth == 1 and byte is ',' | '}' {
    @id = id_in(@member)
    @member.clear()
  } else if @depth >= 1 and @member.size <= max_member_size {
    @member.push(byte)
  }

  match (@place, byte) {
    (:outside, '{' | '[') => @depth += 1
    (:outside, '}' | ']') => @depth -= 1
    (:outside, '"') | (:after_backslash, _) => @place = :in_string
    (:in_string, '\\') => @place = :after_backslash
    (:in_string, '"') => @place = :outside
    else => {}
  }
}

fn id_in(member: [u8]) -> Int? {
  if member.size > max_member_size { return none }
  json.try_decode<JustId>("\{{try member.utf8()}}")?.id
}

// A household, as the register keeps it.
import bytes { Bytes }
import unicode
import ./births { BirthDate }
import ./hours { Hour }
import ./mistake { Mistake }

// These are far more than any real household needs.
pub const max_members = 100
pub const max_name_size = 200
pub const max_address_size = 600

// A name is never normalized, since that would turn some families' characters into others.
pub type Name = Text where it.size <= max_name_size and is_printable(it)
pub type Address = Text where it.size <= max_address_size and is_printable(it)

pub data Member { name: Name, born: BirthDate, hour: Hour? }

// The members are in the order that the family chose.
pub data Household { address: Address, members: List<Member> = [] }
  where members.size <= max_members

pub Household is Bytes

// `order` has the members' present indexes, in the order that the family wants.
pub fn Household.reordered(self, order: [Size]) -> Household {
  spec count = @members.size
  claim succeeds
    == (order.size == count
      and (every index in order { index < count })
      and every index in 0..count { order.has(index) })
  claim if succeeds {
    result.members.size == count and every i in 0..count { result.members[i] == @members[order[i]] }
  }

  // Nobody is dropped from the household by reordering it.
  claim if succeeds {
    every member in @members { result.members.has(member) }
  }

  if order.size != @members.size or order.any(index => index >= @members.size) {
    fail Mistake.bad_order
  }

  for index in 0..@members.size {
    if not order.has(index) { fail Mistake.bad_order }
  }

  Household { ..self, members: order.map(index => @members[index]) }
}

// Private-use characters are allowed, because that's how Taiwan's registry writes rare names.
// U+FFFD isn't, because it's what is left of a character that a terminal has lost.
pub fn is_printable(text: Str) -> Bool {
  characters = text.char_list()
  characters.all(c => not c.is_unsafe_to_print() and c != '\u{fffd}')
    and characters.any(c => not c.is_space() and not unicode.is_default_ignorable(c))
}

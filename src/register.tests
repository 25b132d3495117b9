// What the tests of the register's parts share.
import ./household { Address, Member, Name }
import ./samples { solar }

fn family_of(address: Address, names: [Name]) -> Household {
  members = names.map(name => Member { name, born: :solar(solar(1952, 3, 8)), hour: none })
  Household { address, members }
}

// Confirms a household whose people haven't been reordered.
fn Register.save(edit self, opened: Opened?, family: Household, year: Int) -> HouseholdNumber {
  known = opened?.people.size else 0
  holders = List.filled_by(family.members.size, i => if i < known {
    Holder { origin: i }
  } else {
    Holder {}
  })

  @confirm(opened, family, year, holders, [])
}

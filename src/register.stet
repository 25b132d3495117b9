// The saved register of households.
import server/saved_state
import server/store
import ./household { Household }
import ./mistake { Mistake }

const max_households = 200_000

// Families quote this number at the counter, so it's short. It counts from 1.
pub type HouseholdNumber = Int

pub type Register {
  households: store.Table<HouseholdNumber, Household> = store.Table(max_rows: max_households),
}

pub Register is store.Tables

pub Register is saved_state.Stored {
  fn rules(_before: Register, _after: Register, edit _tx: saved_state.Tx) {}
}

pub const database = saved_state.Database<Register>.new()

pub fn Register.add(edit self, household: Household) -> HouseholdNumber {
  if @households.size() >= max_households { fail Mistake.register_full }
  number = @households.size() + 1
  @households.insert(number, household)
  number
}

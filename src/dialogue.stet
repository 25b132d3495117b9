// The counter's dialogue: where each answer leads. Nothing here waits or saves.
import unicode
import ./household { Address, Household, Member, Name }
import ./mistake { Mistake }

pub type Stage = counter | new_address | new_name(Household) | read_back(Household)

// What an answer calls for.
pub type Step = ask(Stage) | confirm(Household) | quit

pub fn hear(stage: Stage, line: Str) -> Step {
  answer = unicode.trim(line)
  folded = fold(answer)
  words = folded.words().list()
  if words == ["/cancel"] { return :ask(:counter) }
  if answer.starts_with("/") { fail Mistake.not_a_choice }

  match stage {
    :counter => hear_at_counter(words)
    :new_address => :ask(:new_name(Household { address: read_address(answer) }))
    :new_name(draft) => :ask(hear_new_name(draft, answer))
    :read_back(draft) => if words == ["yes"] { :confirm(draft) } else { fail Mistake.not_a_choice }
  }
}

// Chinese keyboards often type full-width letters and digits. Names never go through this.
fn fold(answer: Str) -> Text { unicode.nfkc(answer).lower_ascii() }

fn hear_at_counter(words: [Str]) -> Step {
  match words {
    ["new"] => :ask(:new_address)
    ["quit"] => :quit
    else => fail Mistake.not_a_choice
  }
}

// A blank line ends the list of names.
fn hear_new_name(draft: Household, answer: Str) -> Stage {
  if answer.is_empty() {
    if draft.members.is_empty() { fail Mistake.nobody }
    return :read_back(draft)
  }

  if draft.members.size >= household.max_members { fail Mistake.household_full }
  :new_name(Household { ..draft, members: draft.members + [Member { name: read_name(answer) }] })
}

fn read_name(answer: Str) -> Name { Name.of(answer) else fail Mistake.bad_name }

fn read_address(answer: Str) -> Address { Address.of(answer) else fail Mistake.bad_address }

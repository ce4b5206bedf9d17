// A vent's kept form, and what's checked when it's read back.
part of vents

pub data KeptVent {
  id: Int,
  first: Column,
  last: Column,
  record: Record,
  character: Character,
  name: Text,
  words: Text = "",
  outflow: Discharge,
  outlets: List<Outlet>,
  unrecorded: Discharge,
  absence: Int,
}

pub KeptVent is Bytes { removed = ["throat"] }

// A vent is only read back if its own record has earned its name.
pub Vent is StandIn {
  fn stand_in(self) -> KeptVent {
    // No true vent is refused.
    claim hindsight.suits(result.character, result.absence, result.record)
    claim result.name.is_empty() or is_name_for(result.name, result.character, result.words)

    Vent {
      id,
      first,
      last,
      record,
      character,
      name,
      words,
      outflow,
      outlets,
      unrecorded,
      absence,
    } = self

    KeptVent {
      id,
      first,
      last,
      record,
      character,
      name,
      words,
      outflow,
      outlets,
      unrecorded,
      absence,
    }
  }

  fn from_stand_in(take kept: KeptVent) -> Vent? {
    KeptVent {
      id,
      first,
      last,
      record,
      character,
      name,
      words,
      outflow,
      outlets,
      unrecorded,
      absence,
    } = take kept

    if not name.is_empty() and not hindsight.may_be_called(character, words, name) { return none }
    if not hindsight.may_hold(character, absence, record) { return none }
    Vent { id, first, last, record, character, name, words, outflow, outlets, unrecorded, absence }
  }
}

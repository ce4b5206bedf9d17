// Keeps each vent's character up to date, and hands out names so that no two are the same.
part of vents

// A vent whose character changes loses its name, and `Vents` gives it another.
fn Vent.note(edit self, sample: Sample) {
  claim @record.seen == old @record.seen + [sample]
  claim @name == if @character == old @character { old @name } else { "" }

  // This isn't a claim of the type, since a park that an older program kept may not meet it yet.
  claim is_true_to_outflow(@character.kind, @record.seen)

  // A geyser stays one through a later jet, until that's endless.
  claim if old @character.kind == :geyser
      and @record.eruptions.last() is some(jet)
      and not has_stopped(jet, @record.seen) {
    @character.kind == :geyser or ends_in_endless_jet(@record.eruptions, @record.seen)
  }

  @record.add(sample)
  seen = judging.character_of(@record)
  @absence = if seen == @character or judging.nearly_suits(@character, @record) {
    0
  } else {
    @absence + 1
  }

  if seen == @character or judging.keeps(@character, seen, @absence, @record) { return }
  (@character, @name, @absence) = (seen, "", 0)
}

// Puts the visitor's words on a vent, or with none hands it back to the rangers. Returns false if
// it already has those words, or if it has gone.
pub fn Vents.give_words(edit self, id: Int, words: Str) -> Bool {
  claim result == any vent in old @all { vent.id == id and vent.words != words }
  claim were_given(old @all, @all, id, words)
  claim @ticks == old @ticks and @next_id == old @next_id

  k = @all.find_where(vent => vent.id == id and vent.words != words) else return false
  (@all[k].words, @all[k].name) = (words, "")
  name_the_unnamed(edit @all)
  true
}

fn name_the_unnamed(edit vents: List<Vent>) {
  spec before = old vents
  proved require names_differ(vents)
  claim names_differ(vents) and vents.size == before.size
  claim every k, vent in vents {
    not vent.name.is_empty()
      and identical(
        vent,
        if before[k].name.is_empty() { Vent { ..before[k], name: vent.name } } else { before[k] },
      )
  }

  claim every k, vent in vents {
    if before[k].name.is_empty() { is_plain_unless_taken(vent, vents) }
  }

  for k in 0..vents.size {
    if not vents[k].name.is_empty() { continue }
    vents[k].name =
      naming.name_for(vents[k].character, vents[k].words, vents.map(vent => vent.name))
  }
}

// Whether the vent with this id has been given these words, and nothing has changed but those and
// its name. That's just the words and the noun, unless another vent has it.
pub spec fn were_given(before: [Vent], after: [Vent], id: Int, words: Str) -> Bool {
  after.size == before.size and every k, vent in after {
    if before[k].id == id and before[k].words != words {
      name = plain_name(words, vent.character)
      vent.words == words
        and identical(vent, Vent { ..before[k], words: vent.words, name: vent.name })
        and (words.is_empty()
          or vent.name == name
          or any other in before { other.id != id and other.name == name })
    } else {
      identical(vent, before[k])
    }
  }
}

// Whether a vent with words is called just by those and its noun, unless another vent is.
spec fn is_plain_unless_taken(vent: Vent, vents: [Vent]) -> Bool {
  vent.words.is_empty()
    or any other in vents { other.name == plain_name(vent.words, vent.character) }
}

// Three minutes of doing one thing leave a vent only the kind that goes with it, unless it's a
// geyser whose own wait hasn't run out.
pub proof fn a_lasting_change_is_named(vent: Vent) {
  spec kind = vent.character.kind
  spec seen = vent.record.seen
  claim if has_kept_on(seen, :dry, false) and has_kept_under(seen, 1) { kind is :hole | :geyser }
  claim if has_kept_on(seen, :brimming, false) and has_kept_under(seen, 8) {
    kind is :pool | :geyser
  }

  claim if has_kept_on(seen, :steaming, false) { kind is :steam_vent | :geyser }
  claim if has_kept_on(seen, :steaming, true) { kind is :steam_vent | :geyser }
  claim if has_kept_on(seen, :spouting, true) { kind is :spouter | :geyser }

  prove if has_kept_on(seen, :steaming, true) or has_kept_on(seen, :spouting, true) {
    kind == :geyser or ends_in_endless_jet(vent.record.eruptions, seen)
  }

  prove if has_kept_on(seen, :steaming, true) {
    every seconds in 20..121 { spent(seen, :steaming, seconds) == 5 * seconds }
  }

  prove if has_kept_on(seen, :spouting, true) {
    every seconds in 20..121 { spent(seen, :steaming, seconds) == 0 }
  }
}

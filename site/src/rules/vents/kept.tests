import ../../helpers/samples { calm, dry, spray, steam, water, wisp }

fn reread(kept: KeptVent) -> Vent? { bytes.try_decode<Vent>(bytes.encode(kept)) }

type Doing = water | steam | spray | calm | wisp | dry
type Spell = Int where 1 <= it <= 200
type Spells = List<(Doing, Spell)> where it.size <= 5

test "a vent that's kept between any two spells is named as one that wasn't" (spells: Spells) {
  set_time_limit(120s)
  var vents = lone_vent(), restored = lone_vent()
  for (doing, seconds) in spells {
    parts = [([water, steam, spray, calm, wisp, dry][Int(doing)], Int(seconds))]
    expect restored.play(parts) == vents.play(parts)
    restored = bytes.try_decode<Vents>(bytes.encode(restored)) else panic("it can be read")
    expect bytes.encode(restored) == bytes.encode(vents)
  }
}

test "a spouter whose jet has been forgotten is read back for as long as it keeps its name" {
  set_time_limit(120s)
  var vents = lone_vent()
  _ = vents.play([(water, 400)])
  while vents.all[0].character == :spouter {
    expect reread(vents.all[0].stand_in())?.name == "Tireless Spouter"
    _ = vents.play([(calm, 1)])
  }

  expect vents.all[0].record.age >= 520 * samples_per_second
}

test "a kept vent can't be given a character that its record hasn't earned" {
  var vents = lone_vent()
  _ = vents.play([(calm, 300)])
  var kept = vents.all[0].stand_in()
  (kept.character, kept.absence) = (each(Character.all), each(0, 599))
  kept.name = naming.name_for(kept.character, "", [])
  is_full_pool = kept.character is :hot_pool | :warm_pool | :cold_pool
  expect (reread(kept) is not none) == is_full_pool
}

test "a kept vent can't be given another character's name" {
  var kept = lone_vent().all[0].stand_in()
  kept.name = "Clockwork Geyser"
  expect reread(kept) is none
}

test "a kept vent's name has to begin with its words" {
  var vents = lone_vent()
  expect vents.give_words(0, "Mine")
  var kept = vents.all[0].stand_in()
  expect reread(kept) is some(vent) and (vent.words, vent.name) == ("Mine", "Mine Vent")
  kept.words = each("", "Yours")
  expect reread(kept) is none
}

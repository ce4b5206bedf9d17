import ./ground { ticks_per_second }
import ./naming { Kind }
import ./samples { hot_bedrock, mouth, throat_and_chamber }
import ./scenes { Scene }

fn Park.kinds_after(edit self, seconds: Int) -> List<Kind> {
  for _ in 0..seconds * ticks_per_second { @tick() }
  @vents.all.map(vent => vent.character.kind)
}

fn kinds_made_by(take rock: Rock) -> List<Kind> {
  var park = Park(rock)
  park.kinds_after(100)
}

test "the first scene is a pool, a geyser and a steam vent, and stays so" {
  set_time_limit(120s)
  var park = Park(Scene.neighbors.rock())
  expect park.kinds_after(Scene.neighbors.head_start) == [:pool, :geyser, :steam_vent]
  for _ in 0..30 { expect park.kinds_after(10) == [:pool, :geyser, :steam_vent] }
}

test "the other scenes show what their titles promise" {
  set_time_limit(120s)
  expect kinds_made_by(Scene.twins.rock()) == [:geyser, :geyser]
  expect kinds_made_by(Scene.giant.rock()) == [:geyser, :pool]
  expect kinds_made_by(Scene.organ.rock()) == [:geyser, :geyser, :geyser, :spouter, :steam_vent]
  expect kinds_made_by(Scene.untouched.rock()) == []
}

test "the same chamber is a pool, a geyser or a steam vent, by how near it is to hot rock" {
  expect kinds_made_by(throat_and_chamber(12)) == [:pool]
  expect kinds_made_by(throat_and_chamber(28)) == [:geyser]
  expect kinds_made_by(throat_and_chamber(33)) == [:steam_vent]
}

test "wet gravel turns a steam vent into a geyser" {
  var rock = throat_and_chamber(33)
  rock.trace(:gravel, [(mouth - 3, 28), (mouth + 3, 28)])
  expect kinds_made_by(rock) == [:geyser]
}

test "a geyser whose throat is widened is renamed once it has been seen to fall quiet" {
  set_time_limit(120s)
  var rock = throat_and_chamber(26)
  var park = Park(rock)
  expect park.kinds_after(100) == [:geyser]

  rock.trace(:chamber, [
    (mouth - 6, 0),
    (mouth + 6, 0),
    (mouth + 2, 26),
    (mouth - 2, 26),
    (mouth - 2, 0),
  ])
  expect park.terraces.tiers_over(park.vents.all[0]) > 1.0
  park.reshape(rock)
  expect park.terraces.tiers_over(park.vents.all[0]) == 0.0
  expect park.kinds_after(5) == [:geyser]
  expect park.kinds_after(110) == [:pool]
}

test "a sealed chamber over hot rock cracks its own way to the surface, and becomes a geyser" {
  var rock = hot_bedrock()
  rock.trace(:chamber, [(mouth - 1, 29), (mouth + 1, 29)])
  expect kinds_made_by(rock) == [:geyser]
}

test "a sealed chamber in cool rock stays sealed" {
  var rock = hot_bedrock()
  rock.trace(:chamber, [(mouth - 1, 14), (mouth + 1, 14)])
  expect kinds_made_by(rock) == []
}

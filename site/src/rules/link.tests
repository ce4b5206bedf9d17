import random
import ./grid { Place, cell_count }
import ./rock { Block, Material }
import ./scenes { Scene }

test "a link gives back any rock" (scene: Scene, changes: Map<Place, Block>) {
  var rock = scene.rock()
  for place, block in changes { rock.put(place, block) }
  expect rock_in(fragment_of(rock)) == rock
}

test "rock with no pattern at all fits in a link" {
  var rock = Rock(), dice = random.new(1)
  for place in 0..cell_count { rock.put(place, Block.from_code(u8(dice.below(6)))) }
  fragment = fragment_of(rock)
  expect rock_in(fragment) == rock and fragment.size < 2200
}

// Links that have been sent must go on giving the same rock.
test "a link is spelled as it always has been" {
  var rock = Rock()
  for place, material in [Material.stone, :hot_rock, :wet_gravel] {
    rock.put(2 * place, Block { material, is_open: true })
    rock.put(2 * place + 1, Block { material })
  }

  expect fragment_of(rock) == "rock=J2o" + "A".repeat(2109) + "3e3aeed6"
}

test "a link that's cut short, or has any one character changed, is damaged" {
  set_time_limit(120s)
  link = fragment_of(Scene.neighbors.rock()).into_bytes()
  for at in 0..link.size {
    expect rock_in(link[..at]) is none and (at < 5 or is_link(link[..at]))
    var changed = copy link
    changed[at] = if link[at] == 'B' { 'A' } else { 'B' }
    expect rock_in(changed) is none and is_link(changed)
  }
}

expect not is_link("") and not is_link("top")
expect rock_in("rock=" + packing.pack(List.filled(cell_count / 3, u8(216)))) is none

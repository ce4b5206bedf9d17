import ../helpers/samples { calm, record_of, steam, water }

fn steam_at(height: Int) -> Sample { Sample { ..steam, height } }

// Each part is a jet's height, and the number of samples that it lasts.
fn eruptions_in(parts: [(Int, Int)]) -> List<(Int, Int, Int)> {
  record = record_of(parts.map(((height, count)) => (steam_at(height), count)), unit: 1)
  record.eruptions.map(eruption => (eruption.start, eruption.end, eruption.height))
}

test eruptions_in {
  [(0, 50), (29, 50)]                  => []
  [(0, 3), (30, 1), (0, 50)]           => [(3, 3, 30)]
  [(40, 2), (90, 1), (29, 9), (50, 1)] => [(0, 12, 90)]
  [(40, 2), (90, 1), (0, 10), (50, 1)] => [(0, 2, 90), (13, 13, 50)]
  [(40, 901), (0, 50)]                 => [(0, 900, 40)]
  [(40, 902), (0, 9)]                  => [(0, 901, 40)]
  [(40, 902), (0, 10)]                 => []
}

test "a record doesn't grow without limit" {
  record = record_of(List.filled_by(100, k => (if k % 2 == 0 { water } else { calm }, 5)))
  expect record.samples.size == samples_kept and record.eruptions.size == 25
  slow = record_of(List.filled_by(20, k => if k % 2 == 0 { (water, 5) } else { (calm, 95) }))
  expect slow.eruptions.size == 6
}

type Height = Int where 28 <= it <= 32
type Length = Int where 1 <= it <= 1400
type Parts = List<(Height, Length)> where it.size <= 6

test "any record reads back, however old its jets are" (parts: Parts) {
  set_time_limit(120s)
  samples = parts.map(((height, count)) => (steam_at(height), Int(count)))
  written = bytes.encode(record_of(samples, unit: 1))
  expect bytes.try_decode<Record>(written) is some(record) and bytes.encode(record) == written
}

type Forgery = invented | taller | longer | hidden | rested | younger

test "a record whose eruptions aren't those of its samples is refused" {
  var kept =
    record_of([(steam_at(0), 4), (steam_at(40), 1), (steam_at(0), 4), (steam_at(50), 1)]).stand_in()
  expect bytes.try_decode<Record>(bytes.encode(kept)) is not none
  match each(Forgery.all) {
    :invented => kept.eruptions.insert(0, Eruption { start: 0, end: 4, height: 40 })
    :taller => kept.eruptions[0].height += 1
    :longer => kept.eruptions[0].end += 1
    :hidden => _ = kept.eruptions.pop()
    :rested => kept.rest = 5
    :younger => kept.age -= 1
  }

  expect bytes.try_decode<Record>(bytes.encode(kept)) is none
}

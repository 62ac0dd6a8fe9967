// The timetable of an eruption: surges from the vents in turn, with tremors before each.
import random
import ./grid { Tile }

pub const ticks_per_second = 10

const first_warning = 5 * ticks_per_second
const warning = 12 * ticks_per_second

// `rate` is the depth of lava that it puts on its vent in each tick from `start` until `end`.
pub data Surge { number: Size, vent: Tile, start: Int, end: Int, rate: Size }

pub type Phase = lull | tremors(Surge) | erupting(Surge) | spent

pub data Eruption { surges: List<Surge> }

// The first and last surges come from the middle vent, above the harbor mouth. The others come in
// any order, and each is stronger than the one before.
pub fn Eruption.new(vents: [Tile], edit rng: random.Rng) -> Eruption {
  var order = copy vents
  order.swap(0, vents.size / 2)
  rng.shuffle(edit order[1..])
  order.push(order[0])

  var surges = List<Surge>(), start = first_warning
  for index, vent in order {
    end = start + rng.between(26, 30) * ticks_per_second
    surges.push(Surge { number: index + 1, vent, start, end, rate: 400 + 200 * index })
    start = end + rng.between(4, 7) * ticks_per_second + warning
  }

  Eruption { surges }
}

pub fn Eruption.phase(self, tick: Size) -> Phase {
  claim (result is :spent) == every surge in @surges { surge.end <= tick }
  claim if result is :erupting(surge) { @surges.has(surge) and surge.start <= tick < surge.end }

  surge = @surges.first_where(each => tick < each.end) else return :spent
  if tick >= surge.start { return :erupting(surge) }
  if tick >= surge.start - warning { :tremors(surge) } else { :lull }
}

test "every vent erupts, and the middle one twice, after tremors that point to it" (seed: u32) {
  var rng = random.new(seed)
  eruption = Eruption.new([1, 2, 3, 4, 5], edit rng)
  expect eruption.surges.map(surge => surge.vent).sorted() == [1, 2, 3, 3, 4, 5]
  expect eruption.surges[0].vent == 3 and eruption.surges[5].vent == 3
  for surge in eruption.surges {
    expect eruption.phase(max(surge.start - 120, 0)) == :tremors(surge)
    expect eruption.phase(surge.start - 1) == :tremors(surge)
    expect eruption.phase(surge.start) == :erupting(surge)
    expect eruption.phase(surge.end - 1) == :erupting(surge)
    expect eruption.phase(surge.end) == if surge.number == 6 { :spent } else { :lull }
  }
}

test "each surge is stronger than the last, both in its rate and in all that it pours" (seed: u32) {
  var rng = random.new(seed)
  surges = Eruption.new([1, 2, 3, 4, 5], edit rng).surges
  for at in 1..surges.size {
    (last, next) = (surges[at - 1], surges[at])
    expect next.rate > last.rate
    expect next.rate * (next.end - next.start) > last.rate * (last.end - last.start)
  }
}

// A slow, plain model of three tanks and one ingredient. It's written from the spec and README.md,
// and uses none of the service's code. For each question it starts again from empty tanks.

pub type Tank = a | b | c
pub type Minute = Int where 0 <= it <= 9  // So few that records often tie.
pub type Deciliters = Int where 1 <= it <= 8
pub type GramsPerLiter = Int where 0 <= it <= 60
pub type DragOut = Int where 0 <= it <= 6
pub type Route = List<(Tank, Minute)>

pub type Record =
  | makeup(Tank, Minute, Deciliters)
  | drain(Tank, Minute, Deciliters)
  | sample(Tank, Minute, GramsPerLiter)
  | drag_out(Tank, Minute, DragOut)  // In milliliters for each wafer.
  | batch(Route)

pub const capacity_ml = 1000
pub const low_ml = 300
pub const first_drag_out = 3

const wafers = 25
const ng_per_gram = 1_000_000_000
const batch_uses_ng = ng_per_gram  // That's 40 mg for each wafer.

pub data Held { ml: Int = 0, ng: Int = 0 }

fn Held.take_out(edit self, wanted_ml: Int) -> Held {
  if wanted_ml >= @ml { return replace(edit self, Held {}) }
  part = Held { ml: wanted_ml, ng: @ng * wanted_ml / @ml }
  (@ml, @ng) = (@ml - part.ml, @ng - part.ng)
  part
}

// The range is 30 to 50 g/L.
fn Held.is_bad(self) -> Bool {
  @ml < low_ml or @ng * 1000 < 30 * ng_per_gram * @ml or @ng * 1000 > 50 * ng_per_gram * @ml
}

pub data Plant {
  held: [Held; 3] = [Held {}; 3],
  suspect: Set<Int> = Set(),  // These two have the positions of records.
  impossible: Set<Int> = Set(),
}

data Happening { minute: Int, rank: Int, index: Int, step: Int = 0, tank: Tank }

fn happenings(index: Int, record: Record) -> List<Happening> {
  match record {
    :drag_out(tank, minute, _) => [Happening { minute, rank: 0, index, tank }]
    :makeup(tank, minute, _) | :drain(tank, minute, _) => [
      Happening { minute, rank: 1, index, tank },
    ]
    :sample(tank, minute, _) => [Happening { minute, rank: 2, index, tank }]
    :batch(route) => List.filled_by(route.size, step => {
      Happening { minute: route[step].1, rank: 3, index, step, tank: route[step].0 }
    })
  }
}

// A record that's none was refused or voided.
pub fn plant_after(records: [Record?]) -> Plant {
  var all = List<Happening>()
  for index, record in records {
    if record is some(kept) { all += happenings(index, kept) }
  }

  var plant = Plant {}, drag_out = [first_drag_out; 3], carried = Map<Int, Held>()
  for now in all.sorted_by(one => (one.minute, one.rank, one.index, one.step)) {
    var held = plant.held[Int(now.tank)]
    match records[now.index] else panic("it happened") {
      :drag_out(_, _, ml) => drag_out[Int(now.tank)] = ml
      :makeup(_, _, dl) => {
        held = Held { ml: held.ml + 100 * dl, ng: held.ng + 4 * ng_per_gram * dl }
        if held.ml > capacity_ml { plant.impossible.add(now.index) }
      }
      :drain(_, _, dl) => if held.take_out(100 * dl).ml < 100 * dl {
        plant.impossible.add(now.index)
      }
      :sample(_, _, grams) => {
        held.ng = grams * ng_per_gram * held.ml / 1000
        if held.ml == 0 { plant.impossible.add(now.index) }
      }
      :batch(_) => {
        brought = carried.get(now.index) else Held {}
        mixed = Held { ml: held.ml + brought.ml, ng: held.ng + brought.ng }
        plated = Held { ml: mixed.ml, ng: max(mixed.ng - batch_uses_ng, 0) }
        if held.is_bad() or mixed.is_bad() or plated.is_bad() { plant.suspect.add(now.index) }
        held = plated
        carried[now.index] = held.take_out(wafers * drag_out[Int(now.tank)])
      }
    }

    if held.ml > capacity_ml { _ = held.take_out(held.ml - capacity_ml) }
    plant.held[Int(now.tank)] = held
  }

  plant
}

// How much water is in each cell, in whole units so that none is lost to rounding. Other modules
// can only change it by the methods here, so these rules hold whatever the winds and brushes do.
import ./grid {
  Cell, Mask, cell_at, cell_count, column_of, east_of, north_of, row_of, south_of, west_of,
}

// This is how deep the ocean is when there's no land at all.
pub const open_sea_depth = 80_000
pub const total_water = open_sea_depth * cell_count

// At least a third of the world is always sea, so that the water has somewhere to be.
pub const least_sea = cell_count / 3

// Says of each cell whether it's sea.
pub type Coast = Mask

// How much water should cross one side of each cell. A negative amount goes the other way.
pub type Crossings = List<i32> where it.size == cell_count

pub type Water { pub readonly is_sea: Coast, pub readonly depths: List<i32> }
  where depths.size == cell_count
  // The ocean's total water never changes.
  claim @depths.sum(depth => Int(depth)) == total_water
  // No cell owes water, and land is dry.
  claim every cell in 0..cell_count { @depths[cell] >= 0 and (@is_sea[cell] or @depths[cell] == 0) }

// A level sea with no land.
pub fn Water.new() -> Water {
  Water {
    is_sea: List.filled(cell_count, true),
    depths: List.filled(cell_count, i32(open_sea_depth)),
  }
}

pub fn Water.mean_depth(self) -> Int { total_water / max(sea_count(@is_sea), 1) }

pub fn sea_count(coast: Coast) -> Size { coast.count(is_sea => is_sea) }

// ## Flowing

// Whether land cuts off the chosen cells from all the others.
pub spec fn is_walled_off(is_sea: [Bool], region: [Bool]) -> Bool {
  region.size == cell_count and is_sea.size == cell_count and every cell in 0..cell_count {
    (if is_sea[cell] and is_sea[east_of(cell)] { region[cell] == region[east_of(cell)] })
      and (if is_sea[cell] and is_sea[south_of(cell)] { region[cell] == region[south_of(cell)] })
  }
}

spec fn water_in(depths: [i32], region: [Bool]) -> Int {
  range_list(0, cell_count)
    .sum(cell => if region.get(cell) == true { Int(depths.get(cell) else 0) } else { 0 })
}

// No water has crossed land. Any part of the world that land walls off has just what it had.
pub spec fn is_held_by_land(is_sea: [Bool], before: Water, after: Water) -> Bool {
  every region: List<Bool> {
    if is_walled_off(is_sea, region) {
      water_in(after.depths, region) == water_in(before.depths, region)
    }
  }
}

// Passes water between neighbors, through each cell's east side and its south side.
pub fn Water.flow(edit self, eastward: Crossings, southward: Crossings) {
  claim @is_sea == old @is_sea
  claim is_held_by_land(@is_sea, old self, self)

  for cell in 0..cell_count {
    @pass(cell, east_of(cell), eastward[cell])
    @pass(cell, south_of(cell), southward[cell])
  }
}

// Moves as much of the amount as the giver has, if both cells are sea.
inline fn Water.pass(edit self, from: Cell, to: Cell, amount: i32) {
  claim @is_sea == old @is_sea
  claim every region: List<Bool> {
    if region.size == cell_count
        and (not @is_sea[from] or not @is_sea[to] or region[from] == region[to]) {
      water_in(@depths, region) == water_in(old @depths, region)
    }
  }

  if not @is_sea[from] or not @is_sea[to] { return }
  moved = amount.clamp(-@depths[to], @depths[from])
  @depths[from] -= moved
  @depths[to] += moved
}

// ## What floats on it

// No land walls one of the cells off from the other.
pub spec fn is_same_sea(coast: Coast, a: Cell, b: Cell) -> Bool {
  every region: List<Bool> {
    if is_walled_off(coast, region) { region[a] == region[b] }
  }
}

// Says of each cell whether it's in the same sea as this one. A cell of land is all by itself.
pub fn same_sea_as(coast: Coast, start: Cell) -> Mask {
  claim terminates
  claim every cell in 0..cell_count { result[cell] == is_same_sea(coast, start, cell) }

  var is_reached: Mask = List.filled(cell_count, false), waiting: List<Cell> = [start]
  is_reached[start] = true
  loop {
    invariant is_reached[start] and every cell in waiting { is_reached[cell] }
    invariant every cell in 0..cell_count {
      if is_reached[cell] {
        is_same_sea(coast, start, cell)
          and (waiting.has(cell) or has_spread(coast, is_reached, cell))
      }
    }

    decreases (is_reached.count(it => not it), waiting.size)

    from = waiting.pop() else break
    spread(coast, edit is_reached, edit waiting, from, east_of(from))
    spread(coast, edit is_reached, edit waiting, from, west_of(from))
    spread(coast, edit is_reached, edit waiting, from, north_of(from))
    spread(coast, edit is_reached, edit waiting, from, south_of(from))
  }

  prove is_walled_off(coast, is_reached)
  is_reached
}

fn spread(coast: Coast, edit is_reached: Mask, edit waiting: List<Cell>, from: Cell, to: Cell) {
  if coast[from] and coast[to] and not is_reached[to] {
    is_reached[to] = true
    waiting.push(to)
  }
}

spec fn has_spread(coast: Coast, is_reached: Mask, from: Cell) -> Bool {
  every to in [east_of(from), west_of(from), north_of(from), south_of(from)] {
    if coast[from] and coast[to] { is_reached[to] }
  }
}

// Whether two cells of sea are the same, share a side, or share a corner that there's a way round.
pub fn is_open_between(coast: Coast, from: Cell, to: Cell) -> Bool {
  claim if result { coast[from] and coast[to] and is_same_sea(coast, from, to) }

  corners = [cell_at(column_of(to), row_of(from)), cell_at(column_of(from), row_of(to))]
  coast[from]
    and coast[to]
    and corners.any(via => coast[via] and is_at_or_beside(from, via) and is_at_or_beside(via, to))
}

fn is_at_or_beside(a: Cell, b: Cell) -> Bool {
  a == b or a == east_of(b) or b == east_of(a) or a == south_of(b) or b == south_of(a)
}

// ## Redrawing the coast

// The whole sea rises to make room for new land, or sinks to fill a new bay, and its hills and
// hollows keep their shapes. It returns false if that would leave too little sea.
pub fn Water.reshape(edit self, coast: Coast) -> Bool {
  claim result == (sea_count(coast) >= least_sea)
  claim if result { @is_sea == coast } else { identical(self, old self) }

  if sea_count(coast) < least_sea { return false }
  mean = @mean_depth()
  weights = List.filled_by(cell_count, cell => {
    if not coast[cell] {
      0
    } else {
      max(if @is_sea[cell] { Int(@depths[cell]) } else { mean }, 1)
    }
  })

  @depths = shared_out(weights)
  @is_sea = coast
  true
}

// Deals out all of the water in proportion to the weights. What's rounded off one share is carried
// to the next.
fn shared_out(weights: [Int]) -> List<i32> {
  proved require every weight in weights { weight >= 0 }
  proved require any weight in weights { weight > 0 }
  claim result.size == weights.size
  claim result.sum(share => Int(share)) == total_water
  claim every i in 0..weights.size { result[i] >= 0 and (weights[i] > 0 or result[i] == 0) }

  whole = weights.sum()
  var shares = List<i32>(), carry = 0
  for at, weight in weights {
    invariant 0 <= carry < whole and shares.size == at
    invariant shares.sum(share => Int(share)) * whole + carry == total_water * weights[..at].sum()
    invariant every i in 0..at { shares[i] >= 0 and (weights[i] > 0 or shares[i] == 0) }

    due = total_water * weight + carry
    shares.push(i32(due / whole))
    carry = due % whole
  }

  shares
}

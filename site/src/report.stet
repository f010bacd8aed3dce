// The few facts about the world that the page shows outside the canvas.
import shading { Vec2 }
import ./grid { cell_count, rows }
import ./harbors { Harbor }
import ./rafts { Raft }
import ./water
import ./world { World }

// The winds are those of every fourth row.
pub data Report {
  day: Int = 0,
  sea_percent: Int = 100,
  is_sea_full: Bool = false,
  can_undo: Bool = false,
  can_redo: Bool = false,
  winds: List<Vec2> = [],
  harbors: List<Harbor> = [],
  raft_news: Text? = none,
}

pub fn Report.of(world: World) -> Report {
  Report {
    day: world.hours / 24,
    sea_percent: water.sea_count(world.drawing.coast) * 100 / cell_count,
    is_sea_full: world.is_sea_full,
    can_undo: world.history.can_undo(),
    can_redo: world.history.can_redo(),
    winds: List.filled_by(rows / 4, k => world.drawing.winds.at(k * 4 + 2)),
    harbors: world.drawing.harbors.all,
    raft_news: if world.rafts.last() is some(raft) { news_of(raft) } else { none },
  }
}

fn news_of(raft: Raft) -> Text {
  (miles, days) =
    ((raft.miles / 10).to_int_clamped(0, 99_999) * 10, (raft.hours / 24).to_int_clamped())
  "The raft from {raft.origin} has drifted {miles.with_commas()} miles in {days.with_noun("day", "days")}."
}

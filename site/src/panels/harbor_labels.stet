// Each harbor's name, which is also a button for the tools that use harbors.
import page
import shading { vec2 }
import ../controls { ask }
import ../grid { columns, rows }
import ../labels { Label, Side, sides_for }
import ../play

const gap_pixels: F32 = 9

// By each harbor's id.
var sides = Map<Int, Side>()

pub view HarborLabels() {
  // A name's size depends on its script and on the window, so it's measured once it has been drawn.
  task follow_voyage {
    restart on play.report.harbors, play.report.course

    loop {
      await next_draw()
      choose_sides()
      await Window.wait_for(["resize"])
    }
  }

  for harbor in play.report.harbors {
    (place, side) = (harbor.place(), @sides.get(harbor.id) else Side.east)
    <button
      class="plain harbor"
      class.chosen={
        play.report.voyage_ends.0 == harbor.id or play.report.voyage_ends.1 == harbor.id
      }
      style.left="{place.x * 100 / columns}%"
      style.top="{place.y * 100 / rows}%"
      disabled={controls.settings.tool.is_brush}
      on.click={ask(:tap(place))}
    >
      <span
        id="harbor-{harbor.id}"
        style.--across="{side.across}"
        style.--down="{side.down}"
        style.--gap="{gap_pixels / vec2(side.across, side.down).length()}px"
      >
        {harbor.name}
      </span>
    </button>
  }
}

fn choose_sides() {
  harbors = play.report.harbors
  if harbors.is_empty() { return }
  map = page.rect(".map-canvas") else return
  cells_per_pixel = columns / F32(max(map.width, 1.0))
  var labels = List<Label>()
  for harbor in harbors {
    name = page.rect("#harbor-{harbor.id}") else return
    labels.push(Label {
      at: harbor.place(),
      size: vec2(F32(name.width), F32(name.height)) * cells_per_pixel,
      gap: gap_pixels * cells_per_pixel,
      was: @sides.get(harbor.id) else :east,
    })
  }

  @sides.clear()
  for k, side in sides_for(labels, play.report.course) { @sides[harbors[k].id] = side }
}

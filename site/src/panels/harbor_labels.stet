// Each harbor's name, which is also a button for the tools that use harbors.
import ../controls { ask }
import ../grid { columns, rows }
import ../play

pub view HarborLabels() {
  for harbor in play.report.harbors {
    place = harbor.place()
    <button
      class="plain harbor"
      class.leftward={place.x > columns - 22}
      class.chosen={
        play.report.voyage_ends.0 == harbor.id or play.report.voyage_ends.1 == harbor.id
      }
      style.left="{place.x * 100 / columns}%"
      style.top="{place.y * 100 / rows}%"
      disabled={controls.settings.tool.is_brush}
      on.click={ask(:tap(place))}
    >
      {harbor.name}
    </button>
  }
}

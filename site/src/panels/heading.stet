// The bar above the map.
import icons { Icon }
import ../atlas
import ../controls { ask }
import ../play
import ../report { settling_words }
import ./files { FileButtons }
import ./naming { Title }

pub view Heading() {
  <header>
    <div class="bar">
      <h1>"Currents Around Your Islands"</h1>
      <Title/>
      <FileButtons/>
    </div>
    <div class="bar">
      <p class="muted progress">
        <span class="number tally">"Day {play.report.day} · {play.report.sea_percent}% sea"</span>
        if play.report.is_settling { <i>{settling_words}</i> }
      </p>
      <nav class="row end" aria-label="Maps">
        for page in atlas.Page.all {
          <button class="ghost small" on.click={controls.open_page(page)}>{page.title}</button>
        }
        <button
          class="ghost icon"
          aria-label="Undo"
          data-tip="Undo"
          disabled={not play.report.can_undo}
          on.click={ask(:undo)}
        >
          <Icon name={icons.undo_2}/>
        </button>
        <button
          class="ghost icon"
          aria-label="Redo"
          data-tip="Redo"
          disabled={not play.report.can_redo}
          on.click={ask(:redo)}
        >
          <Icon name={icons.redo_2}/>
        </button>
      </nav>
    </div>
  </header>
}

// The page.
import site
import widgets/tooltips
import ./panels/heading { Heading }
import ./panels/lenses { Lenses }
import ./panels/map { MapPanel }
import ./panels/planet { PlanetPanel }
import ./panels/toolbox { Toolbox }

const config = site.Config { wasm: ["site/src/ocean"] }

view Page() {
  <main class="dark">
    <Heading/>
    <MapPanel/>
    <footer><Toolbox/><Lenses/><PlanetPanel/></footer>
    <tooltips.Tooltips/>
  </main>
}

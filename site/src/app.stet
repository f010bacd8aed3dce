// The page.
import site
import widgets/toasts
import widgets/tooltips
import ./keys
import ./panels/heading { Heading }
import ./panels/lenses { Lenses }
import ./panels/map { MapPanel }
import ./panels/planet { PlanetPanel }
import ./panels/toolbox { Toolbox }

const config = site.Config { wasm: ["site/src/ocean"] }

view Page() {
  <main class="dark" on.keydown={keys.press(event)}>
    <Heading/>
    <MapPanel/>
    <footer><Toolbox/><Lenses/><PlanetPanel/></footer>
    <toasts.ToastList/>
    <tooltips.Tooltips/>
  </main>
}

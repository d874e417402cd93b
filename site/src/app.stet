// Curtains of Northern Light: draw a line across the night, and it hangs there as an aurora.
import site
import widgets/toasts
import widgets/tooltips
import ./prints { LatestPrint }
import ./stage { Stage }
import ./toolbar { Toolbar }

const config = site.Config { wasm: ["site/src/studio"], base: "./" }

view Page() {
  <main class="dark">
    <Stage/>
    <header class="masthead">
      <h1>"Curtains of Northern Light"</h1>
    </header>
    <Toolbar/>
    <LatestPrint/>
    <toasts.ToastList/>
    <tooltips.Tooltips/>
  </main>
}

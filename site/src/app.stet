// Curtains of Northern Light: draw a line across the night, and it hangs there as an aurora.
import site
import ./stage { Stage }

const config = site.Config { wasm: ["site/src/studio"], base: "./" }

view Page() {
  <main class="dark">
    <Stage/>
  </main>
}

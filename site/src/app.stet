// Curtains of Northern Light: draw a line across the night, and it hangs there as an aurora.
import icons { Icon }
import site
import widgets/dialog
import widgets/toasts
import widgets/tooltips
import ./album
import ./prints { Album, LatestPrint }
import ./stage { Stage }
import ./toolbar { Toolbar }

const config = site.Config { wasm: ["site/src/studio"], base: "./" }

view Page() {
  <main class="dark">
    <Stage/>
    <Masthead/>
    <Toolbar/>
    <LatestPrint/>
    if album.is_open { <Album/> }
    <dialog.ConfirmDialog/>
    <toasts.ToastList/>
    <tooltips.Tooltips/>
  </main>
}

view Masthead() {
  <header class="masthead">
    <h1>"Curtains of Northern Light"</h1>
    <nav aria-label="More">
      <button class="ghost" aria-label="Album" data-tip="Album" on.click={album.open()}>
        <Icon name={icons.images}/>
        if not album.prints.is_empty() { "{album.prints.size}" }
      </button>
    </nav>
  </header>
}

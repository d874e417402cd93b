// Curtains of Northern Light: draw a line across the night, and it hangs there as an aurora.
import icons { Icon }
import router
import site
import widgets/dialog
import widgets/toasts
import widgets/tooltips
import ./album
import ./exposure
import ./guide { Guide }
import ./keeping/keeper
import ./keys
import ./night
import ./prints { Album, LatestPrint }
import ./stage { Stage }
import ./toolbar { Toolbar }

const config = site.Config { wasm: ["site/src/studio"], base: "./" }

task guard_unstored_work {
  run while exposure.is_under_way or not album.is_stored or not keeper.is_stored

  await router.ask_before_leaving("Leave, and lose what hasn’t been stored?")
}

view Page() {
  <main class="dark" on.keydown={keys.press(event)} on.keyup={keys.release(event)}>
    <Stage/>
    <Masthead/>
    <Toolbar/>
    <LatestPrint/>
    if album.is_open { <Album/> }
    if guide.is_open { <Guide/> }
    <dialog.ConfirmDialog/>
    <toasts.ToastList/>
    <tooltips.Tooltips/>
  </main>
}

view Masthead() {
  <header class="masthead">
    <h1>"Curtains of Northern Light"</h1>
    <nav aria-label="More">
      <button
        class="ghost"
        aria-label="Still the night"
        aria-pressed={night.is_still}
        data-tip="Still the night"
        data-tip-keys="P"
        on.click={night.toggle_stillness()}
      >
        <Icon name={icons.pause}/>
      </button>
      <button
        class="ghost"
        aria-label="Album"
        data-tip="Album"
        data-tip-keys="A"
        on.click={album.open()}
      >
        <Icon name={icons.images}/>
        if not album.prints.is_empty() { "{album.prints.size}" }
      </button>
      <button
        class="ghost"
        aria-label="Guide"
        data-tip="Guide"
        data-tip-keys="?"
        on.click={guide.open()}
      >
        <Icon name={icons.circle_question_mark}/>
      </button>
    </nav>
  </header>
}

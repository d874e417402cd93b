// How photos are shown.
import icons { Icon }
import ./album { Print }
import ./exposure

pub view LatestPrint() {
  print = album.latest else return

  <aside class="latest" key={print.id} aria-label="Your latest photo">
    <img file={print.file} alt="A long exposure of the aurora"/>
    <footer>
      <span class="caption" role="status">{exposure.describe(print.span)}</span>
      <SaveButton print={print}/>
      <button class="ghost icon small" aria-label="Put away" on.click={album.put_away()}>
        <Icon name={icons.x}/>
      </button>
    </footer>
  </aside>
}

view SaveButton(print: Print) {
  <button class="primary small" on.click={Files.download(print.file)}>
    <Icon name={icons.download}/>
    "Save"
  </button>
}

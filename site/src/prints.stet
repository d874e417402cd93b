// How photos are shown.
import icons { Icon }
import extra/zoomable { Zoomable }
import widgets/dialog
import ./album { Print }
import ./exposure
import ./shaping

pub view LatestPrint() {
  print = album.latest else return

  <aside
    class="latest"
    class.raised={shaping.chosen is not none}
    key={print.id}
    aria-label="Your latest photo"
  >
    <button class="plain thumbnail" on.click={album.open()}>
      <img file={print.file} alt="See it in the album"/>
    </button>
    <div class="legend">
      <span class="caption" role="status">{exposure.describe(print.span)}</span>
      <SaveButton print={print}/>
      <button class="ghost icon small" aria-label="Put away" on.click={album.put_away()}>
        <Icon name={icons.x}/>
      </button>
    </div>
  </aside>
}

pub view Album() {
  <dialog.Dialog class="album" aria-label="Album" on.close={album.close()}>
    <header>
      <h2>"Album"</h2>
      <button class="ghost icon" aria-label="Close" on.click={album.close()}>
        <Icon name={icons.x}/>
      </button>
    </header>
    if album.showing is some(print) {
      <Enlargement print={print}/>
      <Strip showing={print.id}/>
    } else {
      <p class="nothing">
        "No photos yet. Hold the shutter for a few seconds, and your exposure will be here."
      </p>
    }
  </dialog.Dialog>
}

view Enlargement(print: Print) {
  <div class="enlargement">
    <Zoomable
      label="Photo"
      fills
      most={4.0}
      index={album.position}
      count={album.prints.size}
      on.swipe={album.choose(album.prints[value])}
    >
      <img file={print.file} alt="A long exposure of the aurora over the lake"/>
    </Zoomable>
  </div>
  <div class="legend">
    <span class="caption">{exposure.describe(print.span)}</span>
    <button class="ghost small" aria-label="Delete photo" on.click={album.delete(print)}>
      <Icon name={icons.trash_2}/>
      "Delete"
    </button>
    <SaveButton print={print}/>
  </div>
}

view Strip(showing: Str) {
  <div class="strip" role="group" aria-label="Photos, newest first">
    for print in album.prints {
      <button
        class="plain thumbnail"
        aria-pressed={print.id == showing}
        on.click={album.choose(print)}
      >
        <img file={print.file} alt={exposure.describe(print.span)} loading="lazy"/>
      </button>
    }
  </div>
}

view SaveButton(print: Print) {
  <button class="primary small" on.click={Files.download(print.file)}>
    <Icon name={icons.download}/>
    "Save"
  </button>
}

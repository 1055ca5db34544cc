// The buttons that lie over the picture.
import icons { Icon }
import ./session { Request }

pub view Toolbar(on.request: Request) {
  <footer class="toolbar panel">
    <button class="ghost" on.click={on.request(:begin(:snowfall))}>
      <Icon name={icons.snowflake}/>"Snow"
    </button>
    <button class="ghost" on.click={on.request(:begin(:thaw))}>
      <Icon name={icons.sun}/>"Thaw"
    </button>
  </footer>
}

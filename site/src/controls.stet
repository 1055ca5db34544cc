// The buttons that lie over the picture.
import icons { Icon }
import ./readout { Readout }
import ./rules/cell { Paint }
import ./session { Request }

pub view Toolbar(shown: Readout, on.request: Request) {
  (tool, is_sliced) = (shown.tool, shown.caption is not none)

  <footer class="toolbar panel">
    <div role="group" aria-label="Tools">
      <button class="ghost" aria-pressed={tool == :roll} on.click={on.request(:choose(:roll))}>
        <Icon name={icons.hand}/><span>"Roll"</span>
      </button>
      <button
        class="ghost"
        aria-pressed={tool == :scatter}
        on.click={on.request(:choose(:scatter))}
      >
        <Icon name={icons.leaf}/><span>"Scatter"</span>
      </button>
      for paint in Paint.all {
        <button
          class="ghost paint paint-{paint.name}"
          aria-label="Pour {paint.name}"
          data-tip="Pour {paint.name}"
          aria-pressed={tool == :pour(paint)}
          on.click={on.request(:choose(:pour(paint)))}
        >
          <Icon name={icons.droplet}/>
        </button>
      }
    </div>
    <div>
      <button
        class="ghost"
        aria-pressed={is_sliced}
        disabled={not shown.can_slice}
        on.click={on.request(:toggle_slice)}
      >
        <Icon name={icons.shell}/><span>"Slice"</span>
      </button>
    </div>
    <div role="group" aria-label="Weather">
      <button class="ghost" on.click={on.request(:begin(:snowfall))}>
        <Icon name={icons.snowflake}/><span>"Snow"</span>
      </button>
      <button class="ghost" on.click={on.request(:begin(:thaw))}>
        <Icon name={icons.sun}/><span>"Thaw"</span>
      </button>
    </div>
  </footer>
}

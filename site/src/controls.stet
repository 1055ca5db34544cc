// The buttons that lie over the picture, and the keys that do the same jobs.
import icons { Icon }
import shading { Vec2, vec2 }
import widgets/shortcuts { Command }
import ./readout { Readout }
import ./rules/cell { Paint }
import ./session { Request }

const roll = Command { id: Request.choose(:roll), label: "Roll", keys: "r" }
const build = Command { id: Request.choose(:build), label: "Build", keys: "b" }
const scatter = Command { id: Request.choose(:scatter), label: "Scatter", keys: "l" }
const undo = Command { id: Request.undo, label: "Undo", keys: "z" }
const slice = Command { id: Request.toggle_slice, label: "Slice", keys: "c" }
const close = Command { id: Request.close_slice, label: "Close", keys: "escape" }
const new_ball = Command { id: Request.leave_ball, label: "New ball", keys: "n" }
const snow = Command { id: Request.begin(:snowfall), label: "Snow", keys: "s" }
const thaw = Command { id: Request.begin(:thaw), label: "Thaw", keys: "t" }

fn pour(paint: Paint) -> Command<Request> {
  Command { id: Request.choose(:pour(paint)), label: "Pour {paint.name}", keys: "{Int(paint) + 1}" }
}

pub const commands: List<Command<Request>> =
  [roll, build, scatter, undo, slice, close, new_ball, snow, thaw] + Paint.all.map(pour)

pub table arrow_of(key: Str) -> Vec2? {
  "ArrowLeft"  => vec2(-1, 0)
  "ArrowRight" => vec2(1, 0)
  "ArrowUp"    => vec2(0, -1)
  "ArrowDown"  => vec2(0, 1)
  else         => none
}

expect arrow_of("ArrowLeft") == vec2(-1, 0) and arrow_of("ArrowDown") == vec2(0, 1)

pub view Toolbar(shown: Readout, on.request: Request) {
  <footer class="toolbar panel">
    <div role="group" aria-label="Tools">
      <Button command={roll} aria-pressed={shown.tool == :roll} on.run={on.request(value)}>
        <Icon name={icons.hand}/>
      </Button>
      <Button command={build} aria-pressed={shown.tool == :build} on.run={on.request(value)}>
        <Icon name={icons.carrot}/>
      </Button>
      <Button command={scatter} aria-pressed={shown.tool == :scatter} on.run={on.request(value)}>
        <Icon name={icons.leaf}/>
      </Button>
      for paint in Paint.all {
        is_chosen = shown.tool == :pour(paint)
        <Button command={pour(paint)} aria-pressed={is_chosen} on.run={on.request(value)}>
          <Icon name={icons.droplet} class="paint paint-{paint.name}"/>
        </Button>
      }
    </div>
    <div>
      <Button command={undo} on.run={on.request(value)}><Icon name={icons.undo_2}/></Button>
      <Button
        command={slice}
        aria-pressed={shown.caption is not none}
        disabled={not shown.can_slice}
        on.run={on.request(:click_slice_button)}
      >
        <Icon name={icons.shell}/>
      </Button>
    </div>
    <div role="group" aria-label="Weather">
      <Button command={snow} on.run={on.request(value)}><Icon name={icons.snowflake}/></Button>
      <Button command={thaw} on.run={on.request(value)}><Icon name={icons.sun}/></Button>
    </div>
  </footer>
}

view Button(command: Command<Request>, children: view(), on.run: Request, ...button) {
  <button
    class="ghost"
    aria-label={command.label}
    data-tip={command.label}
    data-tip-keys={command.keys.upper_ascii()}
    on.click={on.run(command.id)}
    ...
  >
    children()
    <span>{command.label}</span>
  </button>
}

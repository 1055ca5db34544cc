// The words that lie over the picture.
import ./readout { Caption }
import ./rules/tally { Tally }

pub view Heading(hint: Str, tally: Tally) {
  <header class="signs">
    <hgroup class="panel"><h1>"Rolling Up the Lawn"</h1><p role="status">{hint}</p></hgroup>
    <p class="tally panel">
      <b>{tally.lawn.with_commas()}</b>" lawn + "
      <b>{tally.balls.with_commas()}</b>" rolled + "
      <b>{tally.meltwater.with_commas()}</b>" melted = "
      <b>{tally.fallen.with_commas()}</b>" kg fallen"
    </p>
  </header>
}

pub view SliceCaption(caption: Caption, on.close) {
  <div
    class="caption"
    class.passive={caption.lets_taps_through}
    style.left="{caption.x}px"
    style.top="{caption.y}px"
  >
    <div class="row">
      <h2>{caption.size}</h2>
      <button class="small" on.click={on.close()}>"Close"</button>
    </div>
    <p>{caption.contents}</p>
  </div>
}

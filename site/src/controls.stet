// The buttons under the tray.
import icons { Icon }
import ./darkroom { send }

pub view Controls() {
  <footer>
    <Things/>
    <Steps/>
  </footer>
}

view Things() {
  <fieldset aria-label="Things on the paper" disabled={darkroom.status.stage is not :dry}>
    <button class="ghost" on.click={send(:add_leaf)}><Icon name={icons.leaf}/>"Leaf"</button>
    <button class="ghost" on.click={send(:add_key)}><Icon name={icons.key_round}/>"Key"</button>
    <button class="ghost" on.click={send(:shuffle)}><Icon name={icons.shuffle}/>"Shuffle"</button>
    <button class="ghost" on.click={send(:clear)}><Icon name={icons.eraser}/>"Clear"</button>
  </fieldset>
}

view Steps() {
  live status = darkroom.status

  <fieldset aria-label="Steps">
    <button
      disabled={@status.stage is not :dry}
      aria-pressed={@status.is_exposing}
      on.click={send(:switch_enlarger)}
    >
      <Icon name={icons.lightbulb}/>"Expose"
    </button>
    <button disabled={@status.is_flooding} on.click={send(:flood(:developer))}>
      <Icon name={icons.flask_conical}/>"Develop"
    </button>
    <button on.click={send(:new_sheet)}><Icon name={icons.file}/>"New sheet"</button>
  </fieldset>
}

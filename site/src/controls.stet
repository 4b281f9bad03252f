// The buttons under the tray.
import icons { Icon }
import ./darkroom { send }

pub view Controls() {
  <footer>
    <div class="row" role="group" aria-label="Things on the paper">
      <button class="ghost" on.click={send(:add_leaf)}><Icon name={icons.leaf}/>"Leaf"</button>
      <button class="ghost" on.click={send(:add_key)}><Icon name={icons.key_round}/>"Key"</button>
      <button class="ghost" on.click={send(:shuffle)}><Icon name={icons.shuffle}/>"Shuffle"</button>
      <button class="ghost" on.click={send(:clear)}><Icon name={icons.eraser}/>"Clear"</button>
    </div>
  </footer>
}

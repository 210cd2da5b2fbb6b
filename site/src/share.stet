// The Share button, and the dialog that has the sign's link.
import browser
import icons { Icon }
import widgets/dialog
import ./link { link_for }
import ./night { NightNumber }
import ./sign { Sign }

// A page test can't have the browser refuse to copy, so it replaces this.
pub port Copier {
  write(text: Str) within forever -> copied | refused
}

pub data BrowserCopier {}

pub BrowserCopier is Copier {
  fn write(self, text: Str) -> Copier.write {
    if await Clipboard.write(text) { :copied } else { :refused }
  }
}

pub view Share(night: NightNumber, sign: Sign) {
  var address: Text? = none

  // The page may be served from any folder.
  fn open() {
    @address = window.location.origin + window.location.pathname + link_for(sign).query(night)
  }

  <button class="share" on.click={open()}><Icon name={icons.share_2}/> "Share"</button>
  if @address is some(address) {
    <LinkDialog address={address} on.close={@address = none}/>
  }
}

view LinkDialog(address: Str, on.close) {
  var notice = ""

  action copy_link() {
    skip if running

    if await Copier.write(address) is :copied {
      @notice = "Copied."
    } else {
      @notice = "This browser wouldn’t copy it. Select the link, and copy it yourself."
    }
  }

  <dialog.Dialog class="sending" aria-label="Send this sign" on.close={on.close()}>
    <h2>"Send this sign"</h2>
    <textarea
      id="link"
      aria-label="Link"
      readonly
      value={address}
      on.focus={select_link()}
    ></textarea>
    <p role="status">{@notice}</p>
    <footer>
      <button on.click={on.close()}>"Back to the sign"</button>
      <button class="primary" autofocus on.click={copy_link()}>"Copy link"</button>
    </footer>
  </dialog.Dialog>
}

fn select_link() {
  document.get_element_by_id("link")?.as<HTMLTextAreaElement>()?.select()
}

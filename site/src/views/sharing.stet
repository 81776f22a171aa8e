import icons { Icon }
import ../links
import ../signs/made { MadeSign }

pub view CopyLink(sign: MadeSign) {
  var link = links.link_to(sign)
  var outcome = ""

  action copy_link() {
    skip if running

    is_copied = await Clipboard.write(@link)
    @outcome = if is_copied {
      "Copied."
    } else {
      "It couldn't be copied, so copy the address by hand."
    }
  }

  <div class="sharing">
    <button on.click={copy_link()}><Icon name={icons.link}/>"Copy link"</button>
    <input readonly aria-label="This sign's address" value={@link}/>
    <small aria-live="polite">{@outcome}</small>
  </div>
}

pub view LinkRefusal() {
  if not links.was_refused { return }
  <div class="refusal">
    <p role="alert">"That link isn't a sign."</p>
    <button on.click={links.dismiss_refusal()}>"OK"</button>
  </div>
}

import icons { Icon }
import ../links
import ../shelf
import ../signs/made { MadeSign }

pub view CopyLink(sign: MadeSign) {
  var link = links.link_to(sign)
  var outcome = ""

  action copy_link() {
    skip if running

    is_copied = await Clipboard.write(@link)
    @outcome = if is_copied {
      "Copied."
    } else {
      "It couldn't be copied, so copy the address by hand."
    }
  }

  <div class="sharing">
    <button on.click={copy_link()}><Icon name={icons.link}/>"Copy link"</button>
    <input readonly aria-label="This sign's address" value={@link}/>
    <small aria-live="polite">{@outcome}</small>
  </div>
}

pub view Warnings() {
  if links.was_refused {
    <Warning text="That link isn't a sign." on.dismiss={links.dismiss_refusal()}/>
  } else if shelf.has_failed {
    <Warning
      text="Your street couldn't be saved on this device."
      on.dismiss={shelf.dismiss_failure()}
    />
  }
}

view Warning(text: Str, on.dismiss) {
  <div class="refusal">
    <p role="alert">{text}</p>
    <button on.click={on.dismiss()}>"OK"</button>
  </div>
}

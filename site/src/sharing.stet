// Sharing a railway by a link.
import browser
import icons { Icon }
import widgets/toasts
import ./address
import ./session

pub view ShareButton() {
  <button class="small ghost" on.click={share()}><Icon name={icons.link}/>"Copy link"</button>
}

action share() {
  skip if running

  query = address.of_layout(session.railway.layout)
  url = "{window.location.origin}{window.location.pathname}{query}"
  if await Clipboard.write(url) {
    toasts.show("Copied a link to this track and train.", kind: :success)
  } else {
    toasts.show("The link couldn't be copied, so here it is: {url}", duration: 0s)
  }
}

// Sharing a railway by a link.
import browser
import icons { Icon }
import router
import widgets/toasts
import ./link
import ./session

const parameter = "railway"

pub view ShareButton() {
  <button class="small ghost" on.click={share()}><Icon name={icons.link}/>"Copy link"</button>
}

action share() {
  skip if running

  code = link.write(session.railway.layout)
  address = "{window.location.origin}{window.location.pathname}?{parameter}={code}"
  if await Clipboard.write(address) {
    toasts.show("Copied a link to this track and train.", kind: :success)
  } else {
    toasts.show("The link couldn't be copied, so here it is: {address}", duration: 0s)
  }
}

task open_shared_railway {
  code = router.query(parameter) else return
  if link.parse(code) is some(layout) {
    session.rebuild(layout)
  } else {
    toasts.show("That link's railway couldn't be read.", kind: :error)
  }
}

// Keeps the session and the address in step, so that a link can be reloaded, bookmarked or sent.
import browser
import router
import widgets/toasts
import ../presenter
import ../session
import ./address

// What the address opens. A link that can't be read is left there until this is changed.
var saved = session.current

fn save_in_address() {
  address.write_work(session.current)
  @saved = session.current
}

// A browser doesn't load the page again for a link that differs only after its "#".
task follow_the_address {
  restart on address.contents()

  match router.arrival {
    :pushed | :replaced => return
    :loaded => {}
    :back_forward => {
      presenter.leave()
      session.open_address()
      @saved = session.current
    }
  }

  if address.read_work() is none {
    toasts.show("That link couldn’t be read, so here are the usual rates.", kind: :warning)
  }
}

task follow_the_work {
  run while @saved != session.current

  // Browsers limit how often an address may change, and a sweep changes the speed on every frame.
  loop {
    await sleep(400ms)
    save_in_address()
  }
}

pub action copy_link() {
  skip if running

  save_in_address()
  if await Clipboard.write(window.location.href) {
    copied = if session.steps.is_empty() { "these rates, at this speed" } else { "this talk" }
    toasts.show("Copied a link to {copied}.", kind: :success)
  } else {
    toasts.show("This browser wouldn’t copy it, but the address bar has the link.", kind: :warning)
  }
}

// Keeps the setup in the page's address, so that it can be reloaded, bookmarked or sent.
import browser
import router
import widgets/toasts
import ./session

// The setup that the address opens. A link that can't be read is left there until this is changed.
var saved = session.current

fn write_address() {
  router.replace("?mortar={session.current.setup.encode()}")
  @saved = session.current
}

task report_a_broken_link {
  if session.was_link_broken {
    toasts.show("That link couldn’t be read, so here are the usual rates.", kind: :warning)
  }
}

task follow_the_setup {
  run while @saved != session.current

  // Browsers limit how often an address may change, and a sweep changes the speed on every frame.
  loop {
    await sleep(400ms)
    write_address()
  }
}

pub action copy_link() {
  skip if running

  write_address()
  if await Clipboard.write(window.location.href) {
    toasts.show("Copied a link to these rates, at this speed.", kind: :success)
  } else {
    toasts.show("This browser wouldn’t copy it, but the address bar has the link.", kind: :warning)
  }
}

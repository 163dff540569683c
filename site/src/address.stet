// Keeps the setup in the page's address, so that it can be reloaded, bookmarked or sent.
import browser
import router
import widgets/toasts
import ./session

fn write_address() { router.replace("?mortar={session.current.encode()}") }

task report_a_broken_link {
  if session.was_link_broken {
    toasts.show("That link couldn’t be read, so here are the usual rates.", kind: :warning)
  }
}

task follow_the_setup {
  restart on session.current

  // Browsers limit how often an address may change, so wait for the dial to rest.
  await sleep(300ms)
  if router.query("mortar") is not none or not session.is_as_new { write_address() }
}

pub action copy_link() {
  skip if running

  write_address()
  if await Clipboard.write(window.location.href) {
    toasts.show("Copied a link to these rates, at this speed.", kind: :success)
  } else {
    toasts.show("This browser wouldn’t copy it, but the address bar has the link.", kind: :warning)
  }
}

// Reads and writes the page's address. A link is "?mortar=…" for a setup alone,
// and "#talk=…" once there are steps.
import router
import ../work { Work }
import ./setup_link
import ./talk_link

// The text that the address has for each kind of link. If it has both, only the talk's is read.
pub data Contents { talk: Text?, setup: Text? }

pub fn contents() -> Contents {
  Contents {
    talk: router.fragment().strip_prefix("talk=").map(it => "{it}"),
    setup: router.query("mortar"),
  }
}

// What the address opens. It's none if it has a link that can't be read.
pub fn read_work() -> Work? {
  found = contents()
  if found.talk is some(text) { return talk_link.decode(text) }
  if found.setup is some(text) { return Work { setup: try setup_link.decode(text) } }
  Work.usual()
}

pub fn write_work(work: Work) {
  if work.talk.steps.is_empty() {
    router.replace("?mortar={setup_link.encode(work.setup)}")
  } else {
    // A server is never sent what follows the "#", so no talk is too long for one.
    router.replace("/#talk={talk_link.encode(work)}")
  }
}

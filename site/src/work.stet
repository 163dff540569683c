// All that Undo takes back and a link holds, which is what's set on the page and the talk.
import ./scenes { Scene }
import ./setup { Setup }
import ./talk { Talk }

pub data Work { setup: Setup, talk: Talk = Talk() }

// What the page opens with if it has no link, or one that can't be read.
pub fn Work.usual() -> Work { Work { setup: Scene.life.setup() } }

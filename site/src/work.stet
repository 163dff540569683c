// All that Undo takes back: what's set on the page, and the talk.
import ./setup { Setup }
import ./talk { Talk }

pub data Work { setup: Setup, talk: Talk = Talk() }

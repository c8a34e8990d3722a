// Where the reader has got to in the story.
import ../scene { Scene }

pub var scene = Scene.ranking

pub fn go_to(next: Scene) { @scene = next }

pub fn prefers_stillness() -> Bool { Window.matches_media("(prefers-reduced-motion: reduce)") }

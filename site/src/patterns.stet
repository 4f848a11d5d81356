// The slides that the player has left on each table in free play, by the table's name.
import json { Json }
import ./board { Layout }
import ./game { Slides }

pub data Patterns { slides: Map<Text, Slides> = Map() }
pub Patterns is Json

pub fn Patterns.left_on(self, layout: Layout) -> Slides { @slides.get(layout.name) else [] }

pub fn Patterns.keep(edit self, layout: Layout, slides: Slides) { @slides[layout.name] = slides }

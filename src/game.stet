// One game, from its first year to its last.
import ./river { River }

pub type Title = Text where 1 <= it.char_count() <= 100

pub data Game { title: Title, river: River }

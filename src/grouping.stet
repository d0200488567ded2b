// A font's glyphs, and the classes that they're in.
import sql { Row }

pub type GlyphId = distinct Int
pub GlyphId is Row

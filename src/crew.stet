// The cooks, and what each is like.
import ./station { Station }

// `heat_percent` and `bump_percent` scale how much heat and collisions raise a cook's temper.
pub table Cook | title: Str | skills: [Station; 2] | heat_percent: Size | bump_percent: Size
    | quirk: Str {
  ada  | "Ada"  | [:grill, :oven] | 70  | 160 | "hates bumps"
  bo   | "Bo"   | [:range, :pots] | 140 | 70  | "hates heat"
  cruz | "Cruz" | [:fryer, :pots] | 120 | 120 | "short fuse"
  dot  | "Dot"  | [:range, :oven] | 85  | 85  | "unflappable"
}

pub fn Cook.knows(self, stove: Station) -> Bool { @skills.has(stove) }

// The terms that a host sets for a challenge, and what a tester reports.
import ./glaze { Name, Notes }

// The points that one success earns.
pub type Award = Int where 1 <= it <= 1_000, "Choose from 1 to 1,000 points."

// The part of a challenge that its judges can still change while it's open.
pub data Terms { title: Name, brief: Notes, closes_at: Moment }

// The code of a refusal for a daily limit, whose last word is the time to try again, in RFC 3339.
pub const limit_code = "daily_limit"

// Whether a tester got the promised effect.
pub table Outcome | label: Str {
  success         | "Got the effect"
  miss            | "Didn't get it"
}

pub type Clay = Text where it.char_count() <= 60, "Keep this to 60 characters."

pub data Findings { outcome: Outcome, clay: Clay, notes: Notes }

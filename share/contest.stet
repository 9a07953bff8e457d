// The terms that a host sets for a challenge.
import ./glaze { Name, Notes }

// The points that one success earns.
pub type Award = Int where 1 <= it <= 1_000, "Choose from 1 to 1,000 points."

// The part of a challenge that its judges can still change while it's open.
pub data Terms { title: Name, brief: Notes, closes_at: Moment }

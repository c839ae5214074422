// What the designer asks of the paper as a whole.
import json { Json }
import ./mix { Mix }

pub const max_length = 300
pub const max_versions = 8

pub type Length = Int where 1 <= it <= max_length, "Enter a whole number from 1 to 300."
pub type VersionCount = Int where 1 <= it <= max_versions, "Enter a whole number from 1 to 8."
pub type Percents = Mix where it.easy + it.medium + it.hard == 100, "must add up to 100"

pub data Paper {
  length: Length = 40,
  versions: VersionCount = 4,
  mix: Percents = Mix { easy: 30, medium: 50, hard: 20 },
  // Whether one question may be in several versions.
  reuses_questions: Bool = false,
  // Whether every topic has a question in at least one version, which is its turn.
  asks_every_topic: Bool = false,
  // A reported score is thin if any version gives it fewer questions than this.
  score_minimum: Length = 5,
}

pub Paper is Json

// How many questions all the versions have together.
pub fn Paper.places(self) -> Size { @length * @versions }

// How many places that many questions can fill.
pub fn Paper.reach(self, questions: Size) -> Size {
  if @reuses_questions { questions * @versions } else { questions }
}

pub fn version_name(version: Int) -> Text { "ABCDEFGH"[version..version + 1] }

// Difficulties, and a number for each of them.
import json { Json }

pub table Difficulty | label: Str {
  easy               | "Easy"
  medium             | "Medium"
  hard               | "Hard"
}

pub data Mix { easy: Size = 0, medium: Size = 0, hard: Size = 0 }
pub Mix is Json

pub fn Mix.at(self, difficulty: Difficulty) -> edit Size {
  match difficulty {
    :easy => @easy
    :medium => @medium
    :hard => @hard
  }
}

pub fn Mix.total(self) -> Size { @easy + @medium + @hard }

pub fn Mix.is_within(self, limit: Mix) -> Bool {
  @easy <= limit.easy and @medium <= limit.medium and @hard <= limit.hard
}

pub fn add_up(mixes: [Mix]) -> Mix {
  claim result.easy + result.medium + result.hard
    == mixes.sum(mix => mix.easy + mix.medium + mix.hard)

  Mix {
    easy: mixes.sum(mix => mix.easy),
    medium: mixes.sum(mix => mix.medium),
    hard: mixes.sum(mix => mix.hard),
  }
}

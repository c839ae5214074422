// The least and the most questions that a branch is promised in each version.
import json { Json }
import ./paper { max_length }

pub type Bound = Int where 0 <= it <= max_length

pub data Guarantee { least: Bound? = none, most: Bound? = none }
  where (least else 0) <= (most else max_length)

pub Guarantee is Json

// A record has no `of` to try its `where`, so this stands in for one.
pub fn Guarantee.between(least: Bound?, most: Bound?) -> Guarantee? {
  claim if result is some(made) { made.least == least and made.most == most }

  // It refuses nothing that the type allows.
  claim result is not none or every other: Guarantee { other.least != least or other.most != most }

  if (least else 0) > (most else max_length) { return none }
  Guarantee { least, most }
}

pub fn Guarantee.is_blank(self) -> Bool { @least is none and @most is none }

// The least and the most questions that a branch is promised in each version.
import json { Json }
import ./paper { max_length }

pub type Bound = Int where 0 <= it <= max_length

pub data Guarantee { least: Bound? = none, most: Bound? = none }
  where (least else 0) <= (most else max_length)

pub Guarantee is Json

pub fn Guarantee.is_blank(self) -> Bool { @least is none and @most is none }

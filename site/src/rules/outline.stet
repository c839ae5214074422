// The outline of subjects and topics. A topic is a branch that has no parts.
import json { Json }
import ./mix { Mix }

pub const max_name_length = 80
pub const max_stock = 9999

pub type Id = Int where 0 <= it <= 1_000_000_000

pub type Name = Text
  where not it.is_blank() and it.char_count() <= max_name_length,
    "Enter a name of up to 80 characters."

pub type Weight = Decimal(2) where 0.01 <= it <= 100, "Enter a percentage from 0.01 to 100."
pub type StockCount = Int where 0 <= it <= max_stock, "Enter a whole number from 0 to 9999."
pub type Stock = Mix where it.easy <= max_stock and it.medium <= max_stock and it.hard <= max_stock

pub data Branch {
  key id: Id,
  name: Name,
  // Its share of its parent is its weight over the sum of its own and its siblings'.
  weight: Weight = 100,
  // Whether candidates are told a score for it.
  is_reported: Bool = false,
  // The questions that are available. Only a topic's count.
  stock: Stock = Mix {},
  parts: List<Branch> = [],
}

pub Branch is Json

pub fn Branch.is_topic(self) -> Bool { @parts.is_empty() }

// The sum of its parts' weights, in hundredths of a percent.
pub fn Branch.weight_inside(self) -> Int { @parts.sum(part => part.weight.units) }

// Which sizes race together, and in what order.
import json { Json }
import ./sizes { DogSize }
import ./words { Language }

part proofs/classes

// Two neighboring sizes, which the secretary may put in one class.
pub table Join | smaller: DogSize | larger: DogSize {
  xs_s         | :xs              | :s
  s_m          | :s               | :m
  m_l          | :m               | :l
  l_xl         | :l               | :xl
}

pub type ChangeMinutes = Int where 0 <= it <= 60, "Give from 0 to 60 minutes."

// "Race by size", and the settings that go with it.
pub data BySize {
  is_on: Bool = false,
  joins: List<Join> = [],
  is_largest_first: Bool = false,
  minutes_to_change: ChangeMinutes = 5,
}

pub Join is Json
pub BySize is Json

pub type Class = sizes(smallest: DogSize, largest: DogSize) | no_size

// There are no classes while the switch is off.
pub fn BySize.class_of(self, size: DogSize?) -> Class? {
  claim (result is none) == not @is_on
  claim (result == some(Class.no_size)) == (@is_on and size is none)

  // A class reaches from one of its dogs' sizes to just those that are joined to it.
  claim if result is some(:sizes(smallest, largest)) {
    every other: DogSize {
      (Int(smallest) <= Int(other) <= Int(largest)) == may_meet(self, size, other)
    }
  }

  if not @is_on { return none }
  var smallest = size else return :no_size
  var largest = smallest
  for join in reverse Join.all {
    if join.larger == smallest and @joins.has(join) { smallest = join.smaller }
  }

  for join in Join.all {
    if join.smaller == largest and @joins.has(join) { largest = join.larger }
  }

  :sizes(smallest, largest)
}

// Whether the secretary lets dogs of these sizes race each other. It owes nothing to `class_of`.
pub spec fn may_meet(by_size: BySize, a: DogSize?, b: DogSize?) -> Bool {
  if not by_size.is_on { return true }
  (some(one), some(other)) = (a, b) else return a == b
  every join: Join {
    by_size.joins.has(join) or (Int(one) <= Int(join.smaller)) == (Int(other) <= Int(join.smaller))
  }
}

// The classes go by size, in the direction that was chosen, and "No size" is last either way.
pub spec fn may_run_before(by_size: BySize, first: Class?, second: Class?) -> Bool {
  some(:sizes(later, _)) = second else return true
  some(:sizes(earlier, _)) = first else return false
  if by_size.is_largest_first { Int(earlier) >= Int(later) } else { Int(earlier) <= Int(later) }
}

// The classes of dogs that have these sizes, in the order in which they run.
pub fn BySize.classes_for(self, dogs: [DogSize?]) -> List<Class?> {
  claim every class: Class? {
    result.count_of(class) == Int(any size in dogs { @class_of(size) == class })
  }

  claim every at in 1..result.size { may_run_before(self, result[at - 1], result[at]) }

  var found = List<Class?>()
  for size in dogs {
    class = @class_of(size)
    if not found.has(class) { found.push(class) }
  }

  found.sort_by(it => @turn_of(it))
  found
}

// The lowest runs first.
fn BySize.turn_of(self, class: Class?) -> Int {
  some(:sizes(smallest, _)) = class else return DogSize.all.size
  if @is_largest_first { -Int(smallest) } else { Int(smallest) }
}

// Such as "S", "XS–M" or "No size".
pub fn Class.name(self, language: Language) -> Text {
  match self {
    :sizes(smallest, largest) if smallest == largest => smallest.letters
    :sizes(smallest, largest) => "{smallest.letters}–{largest.letters}"
    :no_size => language.say(:no_size)
  }
}

// What the sheets call it, such as "Class S" or "No size".
pub fn Class.title(self, language: Language) -> Text {
  if self == :no_size { return @name(language) }
  "{words.capitalized(language.say(:size_class))} {@name(language)}"
}

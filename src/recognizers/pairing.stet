// Matches opening marks with closing marks of the same name.

pub data Bracket { name: List<u8>, is_closing: Bool }

// Returns the position of each bracket's partner. Pairs nest and never cross: a closing bracket
// takes the nearest open one of its name, and any that were opened since then stay unpaired.
pub fn partners(brackets: [Bracket]) -> List<Int?> {
  var partners = List<Int?>(), open = List<Int>()

  // With these counts, a closing bracket that has no partner doesn't search the whole stack.
  var open_counts = Map<List<u8>, Int>()
  for at, bracket in brackets {
    partners.push(none)
    if not bracket.is_closing {
      open.push(at)
      open_counts.increment(bracket.name)
    } else if (open_counts.get(bracket.name) else 0) > 0 {
      while open.pop() is some(opening) {
        open_counts.get_or_insert(brackets[opening].name, 0) -= 1
        if brackets[opening].name == bracket.name {
          partners[opening] = at
          partners[at] = opening
          break
        }
      }
    }
  }

  partners
}

// Returns the position of the bracket that closes each opening one, if only those of its own name
// are counted. So no unbalanced bracket of another name can take it away.
pub fn closings_by_name(brackets: [Bracket]) -> List<Int?> {
  var closings = List<Int?>(), open = Map<List<u8>, List<Int>>()
  for at, bracket in brackets {
    closings.push(none)
    edit namesakes = open.get_or_insert(bracket.name, [])
    if not bracket.is_closing {
      namesakes.push(at)
    } else if namesakes.pop() is some(opening) {
      closings[opening] = at
    }
  }

  closings
}

// In these tests a small letter opens, and its capital closes.
fn brackets_of(letters: [u8]) -> List<Bracket> {
  letters.map(c => Bracket { name: [c.lower_ascii()], is_closing: c != c.lower_ascii() })
}

fn partners_of(letters: [u8]) -> List<Int?> { partners(brackets_of(letters)) }

expect partners_of("abBA") == [3, 2, 1, 0]
expect partners_of("aaA") == [none, 2, 1]
expect partners_of("AaBA") == [none, 3, none, 1]
expect partners_of("abAB") == [2, none, 0, none]
expect closings_by_name(brackets_of("AabaBA")) == [none, none, 4, 5, none, none]

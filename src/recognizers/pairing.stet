// Matches opening marks with closing marks of the same name.

pub data Bracket { name: List<u8>, is_closing: Bool }

// Returns the position of each bracket's partner. Pairs nest and never cross: a closing bracket
// takes the nearest open one of its name, and any that were opened since then stay unpaired.
pub fn partners(brackets: [Bracket]) -> List<Int?> {
  var partners = List<Int?>(), open = List<Int>()

  // With these counts, a closing bracket that has no partner doesn't search the whole stack.
  var open_counts = Map<List<u8>, Int>()
  for at, bracket in brackets {
    partners.push(none)
    if not bracket.is_closing {
      open.push(at)
      open_counts.increment(bracket.name)
    } else if (open_counts.get(bracket.name) else 0) > 0 {
      while open.pop() is some(opening) {
        open_counts.get_or_insert(brackets[opening].name, 0) -= 1
        if brackets[opening].name == bracket.name {
          partners[opening] = at
          partners[at] = opening
          break
        }
      }
    }
  }

  partners
}

// In these tests a small letter opens, and its capital closes.
fn partners_of(letters: [u8]) -> List<Int?> {
  partners(letters.map(c => Bracket { name: [c.lower_ascii()], is_closing: c != c.lower_ascii() }))
}

expect partners_of("abBA") == [3, 2, 1, 0]
expect partners_of("aaA") == [none, 2, 1]
expect partners_of("AaBA") == [none, 3, none, 1]
expect partners_of("abAB") == [2, none, 0, none]

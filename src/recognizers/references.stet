// Matches references with the names that a file defines, before or after them.
import ../marks { Found, Kind }

data Use { name: List<u8>, row: Size, column: Int }

pub type References { defined: Set<List<u8>> = Set(), used: List<Use> = [] }

pub fn References.new() -> References { References {} }

pub fn References.define(edit self, name: [u8]) { @defined.add(name.lower_ascii()) }

pub fn References.refer_to(edit self, name: [u8], row: Size, column: Int) {
  @used.push(Use { name: name.lower_ascii(), row, column })
}

// `unresolved` is what a reference counts as if it leads nowhere.
pub fn References.resolve(self, edit found: Found, unresolved: Kind = :unresolved_reference) {
  for use in @used {
    kind: Kind = if @defined.has(use.name) { :resolved_reference } else { unresolved }
    found.add(kind, use.row, use.column)
  }
}

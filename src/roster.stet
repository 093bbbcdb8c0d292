// Keeps track of which cases are from the same customer.

// The customers of some cases. A case with no name is a customer of its own.
pub data Roster { names: Set<Text> = Set(), unnamed: Size = 0 }

// Notes one more case, and returns its customer's number, which is their place in `names`.
pub fn Roster.add(edit self, name: Str) -> Size? {
  if name.is_empty() {
    @unnamed += 1
    return none
  }

  if @names.position(name) is some(number) { return number }
  @names.add(name)
  @names.size - 1
}

pub fn Roster.size(self) -> Size { @names.size + @unnamed }

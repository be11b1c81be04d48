// Finds an option among the arguments, for what the parser doesn't say: how often it was given, how
// its value was written, and what came after it.
import system { Setting }

// One use of an option, written as `--option value` or as `--option=value`.
pub data Use {
  value: Setting,
  position: Int,  // of the argument that has the value
}

// This leaves out a last argument that's the option with no value, which the parser refuses.
pub fn uses_of(option: Literal, arguments: [Setting]) -> List<Use> {
  var found = List<Use>()
  for at, argument in arguments {
    rest = argument.after_prefix(option) else continue
    if rest.after_prefix("=") is some(value) {
      found.push(Use { value, position: at })
    } else if rest.is_empty() and arguments.get(at + 1) is some(value) {
      found.push(Use { value, position: at + 1 })
    }
  }

  found
}

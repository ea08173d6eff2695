// What the programs that check and time the package have in common.

pub fn check(is_right: Bool, what: Str) {
  if not is_right { panic("wrong result: {what}") }
}

// The number of days on the command line, if there is one.
pub fn days_given(otherwise: Int) -> Int {
  match Env.args() {
    [] => otherwise
    [word] => word.to_int() else panic("give a number of days")
    else => panic("give a number of days")
  }
}

// A fit isn't right on every drawn table, so a check draws several and has a pass mark.

pub data Check {
  // What's true of a table that was right.
  title: Text,
  // For each table, whether it was right.
  outcomes: List<Bool>,
  // How many of them have to be.
  pass_mark: Size,
}

pub fn Check.right_count(self) -> Size { @outcomes.count(is_right => is_right) }

pub fn Check.passes(self) -> Bool { @right_count() >= @pass_mark }

expect Check { title: "", outcomes: [true, false, true], pass_mark: 2 }.passes()
expect not Check { title: "", outcomes: [true, false, true], pass_mark: 3 }.passes()

// Which copies a bundle is taken to hold, and how a new report of it changes the returns.
import ./values { Copies, Day }

// How many copies of each issue.
pub type Contents = Map<Day, Copies>

spec fn copies_of(contents: Contents, issue: Day) -> Int { contents.get(issue) else 0 }

// Returns what to add to each issue's returns, when a bundle that was believed to hold one thing is
// declared or counted as holding another. A new bundle was believed to hold nothing.
pub fn differences(believed: Contents, found: Contents) -> Map<Day, Int> {
  // The count or the new declaration stands, even for an issue that only one of the two mentions.
  claim every issue: Day {
    copies_of(believed, issue) + (result.get(issue) else 0) == copies_of(found, issue)
  }

  claim every issue: Day {
    if found.has(issue) { result.has(issue) }
  }

  var changes = Map<Day, Int>()
  for issue, copies in believed { changes[issue] = -copies }
  for issue, copies in found { changes[issue] = copies - (believed.get(issue) else 0) }
  changes
}

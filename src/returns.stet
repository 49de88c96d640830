// Which copies a bundle is taken to hold, and what a count or a new declaration corrects.
import ./values { Copies, Day }

// How many copies of each issue.
pub type Contents = Map<Day, Copies>

spec fn copies_of(contents: Contents, issue: Day) -> Int { contents.get(issue) else 0 }

// Returns what to add to each issue's returns, when a bundle that was believed to hold one thing is
// found to hold another.
pub fn corrections(believed: Contents, found: Contents) -> Map<Day, Int> {
  // The count stands, even for an issue that only one of the two mentions.
  claim every issue: Day {
    copies_of(believed, issue) + (result.get(issue) else 0) == copies_of(found, issue)
  }

  claim every issue: Day {
    if found.has(issue) { result.has(issue) }
  }

  var changes = Map<Day, Int>()
  for issue, copies in believed { changes[issue] = -copies }
  for issue, copies in found { changes[issue] = copies - (believed.get(issue) else 0) }
  changes
}

// Returns what to add to each issue's returns, when a bundle's declaration is replaced. It lists
// every issue of the new one, even where a count stands, so that the ledger checks each one.
pub fn redeclared(declared: Contents, counted: Contents?, corrected: Contents) -> Map<Day, Int> {
  // The returns end up as if the bundle had been declared that way in the first place.
  claim every issue: Day {
    copies_of(counted else declared, issue) + (result.get(issue) else 0)
      == copies_of(counted else corrected, issue)
  }

  // A seller can't talk their way past the depot's count, or gain by saying the same thing twice.
  claim if counted is not none or corrected == declared {
    every issue: Day { (result.get(issue) else 0) == 0 }
  }

  claim every issue: Day {
    if corrected.has(issue) { result.has(issue) }
  }

  if counted is none { return corrections(declared, corrected) }

  var changes = Map<Day, Int>()
  for issue, _ in corrected { changes[issue] = 0 }
  changes
}

// What one shop has had of one issue, and how many of those copies it's credited for.
import sql { Row }
import ./values { Copies }

// Records arrive late and in any order. So this keeps all that was reported, even returns that
// exceed what was received, and the credit is worked out afresh each time.
pub type Stock {
  pub readonly delivered: Copies = 0,
  pub readonly transferred: Int = 0,  // Copies from other shops, less those passed on.
  pub readonly returned: Int = 0,
}
  claim @transferred >= -@delivered, @returned >= 0

pub Stock is Row

pub fn Stock.new() -> Stock { Stock {} }

pub fn Stock.received(self) -> Int { @delivered + @transferred }

pub fn Stock.credited(self) -> Int {
  // A shop is never credited for more than it ended up receiving, or than it sent back.
  claim 0 <= result <= @delivered + @transferred, result <= @returned

  // Nor does it lose any credit within those limits.
  claim result == @returned or result == @delivered + @transferred

  min(@returned, @received())
}

pub fn Stock.sold(self) -> Int {
  claim result == max(@delivered + @transferred - @returned, 0)

  @received() - @credited()
}

pub type Change =
  | delivery(Copies)  // All that the driver left, which replaces any earlier figure.
  | transfer(Int)     // Negative for copies that leave the shop.
  | returns(Int)      // Negative when a count or a correction has fewer than before.

pub data NotEnoughCopies { short_by: Int }

pub fn Stock.after(self, change: Change) -> Stock {
  require if change is :returns(copies) { copies >= -@returned }

  claim fails == match change {
    :delivery(copies) => copies + @transferred < 0
    :transfer(copies) => @delivered + @transferred + copies < 0
    :returns(_) => false
  }

  claim if succeeds {
    result.delivered == (if change is :delivery(copies) { copies } else { @delivered })
      and result.transferred == @transferred + (if change is :transfer(moved) { moved } else { 0 })
      and result.returned == @returned + (if change is :returns(unsold) { unsold } else { 0 })
  }

  var delivered = @delivered, transferred = @transferred, returned = @returned
  match change {
    :delivery(copies) => delivered = copies
    :transfer(copies) => transferred += copies
    :returns(copies) => returned += copies
  }

  received = delivered + transferred
  if received < 0 { fail NotEnoughCopies { short_by: -received } }
  Stock { delivered, transferred, returned }
}

// Has a sort's comparison fail at a chosen call.
import pdqsort { NotEnoughRoom }

pub data Canceled { after: Int = 0 }

// Counts a comparison's calls, and cancels the one after those that it allows.
pub type Canceler { allowed: Int, calls: Int = 0 }

pub fn Canceler.pass_on(edit self, answer: Bool) -> Bool {
  @calls += 1
  if @calls == @allowed + 1 { fail Canceled { after: @allowed } }
  answer
}

// Runs a sort whose comparison gives its answers through the canceler. The sort has to fail with
// the comparison's own failure, and make no call after it.
pub fn expect_canceled(after: Int, sort: fn(edit Canceler) fails Canceled | NotEnoughRoom) {
  var canceler = Canceler { allowed: after }
  expect sort(edit canceler) fails Canceled { after }
  expect canceler.calls == after + 1
}

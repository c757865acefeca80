// Checks which groups conflict with a CAVOK in their section.

import ./evening { forecast }
import ./listings { reports }

test "NSW adds up with CAVOK, but NSC conflicts with it" {
  agreeing = forecast(" FM072000 24010KT NSW CAVOK=")
  expect reports(agreeing) == ""

  conflicting = forecast(" FM072000 24010KT CAVOK NSC=")
  expect conflicting.hours == agreeing.hours
  expect reports(conflicting) == "70:conflicting"
}

// How two trees differ at one name.
import ./compare { Difference, agree, first_difference }
import ./span { Span }
import ./zone { Zone }

pub type Mismatch = only_in_left | only_in_right | differs(Difference)

pub Mismatch is Shown {
  fn text(self) -> Text {
    match self {
      :only_in_left => "only in left"
      :only_in_right => "only in right"
      :differs(difference) => "{difference}"
    }
  }
}

// A side is none if its tree has no zone of that name.
pub fn Mismatch.between(left: read Zone?, right: read Zone?, years: Span) -> Mismatch? {
  claim (result == :only_in_left) == (left is not none and right is none)
  claim (result == :only_in_right) == (left is none and right is not none)
  claim if left is some(a) and right is some(b) {
    (result is none) == agree(a, b, years.first, years.last)
  }

  claim if result is some(:differs(first)) {
    left is some(a)
      and right is some(b)
      and first.is_true_of(a, b)
      and first.is_whole_within(a, b, years)
      and agree(a, b, years.first, first.span.first - 1)
  }

  match (left, right) {
    (some(a), some(b)) => :differs(try first_difference(a, b, years))
    (some(_), none) => :only_in_left
    (none, some(_)) => :only_in_right
    (none, none) => none
  }
}

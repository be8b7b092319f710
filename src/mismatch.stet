// How two trees differ at one name.
import ./compare { Difference, first_difference }
import ./span { Span }
import ./zone { Zone }

pub type Mismatch = only_in_left | only_in_right | differs(Difference)

pub Mismatch is Shown {
  fn text(self) -> Text {
    match self {
      :only_in_left => "only in left"
      :only_in_right => "only in right"
      :differs(difference) => "{difference}"
    }
  }
}

// A side is none if its tree has no zone of that name.
pub fn Mismatch.between(left: read Zone?, right: read Zone?, years: Span) -> Mismatch? {
  match (left, right) {
    (some(a), some(b)) => :differs(try first_difference(a, b, years))
    (some(_), none) => :only_in_left
    (none, some(_)) => :only_in_right
    (none, none) => none
  }
}

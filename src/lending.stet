// Why a zone can take another's file and still keep `trim`'s promises. This is all for proofs.
import ./kept_years
import ./misreading
import ./span { Span }
import ./tzif { Contents }

// What `merge` checks before one trimmed file takes the place of another.
pub spec fn stands_in(lent: [u8], own: [u8], years: Span) -> Bool {
  opaque
  every theirs: Contents, is_fat: Bool, mine: Contents, needs_fat: Bool {
    if tzif.encodes(lent, theirs, is_fat) and tzif.encodes(own, mine, needs_fat) {
      says_the_same(theirs, mine, years)
        and misreading.adds_no_doubt(theirs, mine, years)
        and (is_fat or not needs_fat)
    }
  }
}

pub spec fn says_the_same(a: Contents, b: Contents, years: Span) -> Bool {
  opaque
  kept_years.agree(a.zone, b.zone, years) and a.leaps == b.leaps
}

// Whether the bytes serve the original's readers as well as its trimmed copy does.
pub spec fn answers_for(
  bytes: [u8],
  original: Contents,
  trimmed: Contents,
  needs_fat: Bool,
  years: Span,
) -> Bool {
  opaque
  any lent: Contents, is_fat: Bool {
    tzif.encodes(bytes, lent, is_fat)
      and (is_fat or not needs_fat)
      and says_the_same(lent, original, years)
      and misreading.adds_no_doubt(lent, trimmed, years)
  }
}

pub spec fn is_encoded(bytes: [u8]) -> Bool {
  opaque
  any contents: Contents {
    tzif.encodes(bytes, contents, true) or tzif.encodes(bytes, contents, false)
  }
}

// Whether `lent` answers for every zone that `own` is a trimmed copy of.
pub spec fn replaces(lent: [u8], own: [u8], years: Span) -> Bool {
  opaque
  every original: Contents, mine: Contents, needs_fat: Bool {
    if tzif.encodes(own, mine, needs_fat) and says_the_same(mine, original, years) {
      answers_for(lent, original, mine, needs_fat, years)
    }
  }
}

pub proof fn lending_is_safe(lent: [u8], own: [u8], years: Span) {
  require lent == own or (is_encoded(lent) and stands_in(lent, own, years))
  claim replaces(lent, own, years)

  prove every original: Contents, mine: Contents, needs_fat: Bool {
    if tzif.encodes(own, mine, needs_fat) and says_the_same(mine, original, years) {
      answers_for(lent, original, mine, needs_fat, years)
    }
  } by {
    if lent == own {
      it_answers(own, mine, needs_fat, original, mine, needs_fat, years)
    } else {
      prove every theirs: Contents, is_fat: Bool {
        if tzif.encodes(lent, theirs, is_fat) {
          answers_for(lent, original, mine, needs_fat, years)
        }
      } by {
        unfold stands_in(lent, own, years)
        prove says_the_same(theirs, mine, years)
        kept_years.agreement_carries_over(theirs.zone, mine.zone, original.zone, years)
        it_answers(lent, theirs, is_fat, original, mine, needs_fat, years)
      }

      prove every theirs: Contents {
        if tzif.encodes(lent, theirs, true) or tzif.encodes(lent, theirs, false) {
          answers_for(lent, original, mine, needs_fat, years)
        }
      }
    }
  }
}

proof fn it_answers(
  bytes: [u8],
  lent: Contents,
  is_fat: Bool,
  original: Contents,
  trimmed: Contents,
  needs_fat: Bool,
  years: Span,
) {
  require tzif.encodes(bytes, lent, is_fat), is_fat or not needs_fat
  require says_the_same(lent, original, years), misreading.adds_no_doubt(lent, trimmed, years)
  claim answers_for(bytes, original, trimmed, needs_fat, years)

  unfold answers_for(bytes, original, trimmed, needs_fat, years)
}

// Why a zone can take another's file and still keep `trim`'s promises. This is all for proofs.
import ./kept_years { says_the_same }
import ./misreading
import ./span { Span }
import ./tzif { Contents, Layout, is_encoded }

// What `merge` checks before one trimmed file takes the place of another.
pub spec fn stands_in(lent: [u8], own: [u8], years: Span) -> Bool {
  opaque
  every theirs: Contents, layout: Layout, mine: Contents, needed: Layout {
    if tzif.encodes(lent, theirs, layout) and tzif.encodes(own, mine, needed) {
      says_the_same(theirs, mine, years)
        and misreading.adds_no_doubt(theirs, mine, years)
        and (layout is :fat or needed is :slim)
    }
  }
}

// Whether the bytes serve the original's readers as well as its trimmed copy does.
pub spec fn answers_for(
  bytes: [u8],
  original: Contents,
  trimmed: Contents,
  needed: Layout,
  years: Span,
) -> Bool {
  opaque
  any lent: Contents, layout: Layout {
    tzif.encodes(bytes, lent, layout)
      and (layout is :fat or needed is :slim)
      and says_the_same(lent, original, years)
      and misreading.adds_no_doubt(lent, trimmed, years)
  }
}

// Whether `lent` answers for every zone that `own` is a trimmed copy of.
pub spec fn replaces(lent: [u8], own: [u8], years: Span) -> Bool {
  opaque
  every original: Contents, mine: Contents, needed: Layout {
    if tzif.encodes(own, mine, needed) and says_the_same(mine, original, years) {
      answers_for(lent, original, mine, needed, years)
    }
  }
}

pub proof fn lending_is_safe(lent: [u8], own: [u8], years: Span) {
  require lent == own or (is_encoded(lent) and stands_in(lent, own, years))
  claim replaces(lent, own, years)

  prove every original: Contents, mine: Contents, needed: Layout {
    if tzif.encodes(own, mine, needed) and says_the_same(mine, original, years) {
      answers_for(lent, original, mine, needed, years)
    }
  } by {
    if lent == own {
      it_answers(own, mine, needed, original, mine, needed, years)
    } else {
      prove every theirs: Contents, layout: Layout {
        if tzif.encodes(lent, theirs, layout) { answers_for(lent, original, mine, needed, years) }
      } by {
        unfold stands_in(lent, own, years)
        prove says_the_same(theirs, mine, years)
        kept_years.agreement_carries_over(theirs.zone, mine.zone, original.zone, years)
        it_answers(lent, theirs, layout, original, mine, needed, years)
      }

      prove every theirs: Contents {
        if tzif.encodes(lent, theirs, :fat) or tzif.encodes(lent, theirs, :slim) {
          answers_for(lent, original, mine, needed, years)
        }
      }
    }
  }
}

proof fn it_answers(
  bytes: [u8],
  lent: Contents,
  layout: Layout,
  original: Contents,
  trimmed: Contents,
  needed: Layout,
  years: Span,
) {
  require tzif.encodes(bytes, lent, layout), layout is :fat or needed is :slim
  require says_the_same(lent, original, years), misreading.adds_no_doubt(lent, trimmed, years)
  claim answers_for(bytes, original, trimmed, needed, years)

  unfold answers_for(bytes, original, trimmed, needed, years)
}

// Why a zone can take another's file and still keep `trim`'s promises. This is all for proofs, and
// the argument has three steps:
//
// 1. Each zone starts with its own file, which `trim.is_trim_of` its original.
// 2. `merge` only gives it a file that `can_replace` its own. It never sees the originals.
// 3. By `lending_is_safe`, such a file `keeps_promises` about the original too.
import ./kept_years { says_the_same }
import ./misreading { adds_no_doubt }
import ./span { Span }
import ./trim { is_trim_of, needed_layout }
import ./tzif { Contents, Layout, encodes, is_encoded }

// What `merge` checks before one trimmed file takes the place of another.
pub spec fn can_replace(lent: [u8], own: [u8], years: Span) -> Bool {
  opaque
  lent == own
    or (is_encoded(lent)
      and every theirs: Contents, layout: Layout, mine: Contents, needed: Layout {
        if encodes(lent, theirs, layout) and encodes(own, mine, needed) {
          (layout is :fat or needed is :slim)
            and says_the_same(theirs, mine, years)
            and adds_no_doubt(theirs, mine, years)
        }
      })
}

// Whether the bytes serve the original's readers as well as its own trimmed file does.
pub spec fn keeps_promises(bytes: [u8], original: tzif.File, years: Span, asked: Layout) -> Bool {
  opaque
  needed = needed_layout(original, asked)
  mine = trim.trim(original.contents(), years, needed)
  any theirs: Contents, layout: Layout {
    encodes(bytes, theirs, layout)
      and (layout is :fat or needed is :slim)
      and says_the_same(theirs, original.contents(), years)
      and adds_no_doubt(theirs, mine, years)
  }
}

pub proof fn lending_is_safe(years: Span, asked: Layout) {
  claim every lent: List<u8>, own: List<u8>, original: tzif.File {
    if is_trim_of(own, original, years, asked) and can_replace(lent, own, years) {
      keeps_promises(lent, original, years, asked)
    }
  } by {
    needed = needed_layout(original, asked)
    mine = trim.trim(original.contents(), years, needed)
    unfold is_trim_of(own, original, years, asked)
    unfold can_replace(lent, own, years)
    unfold keeps_promises(lent, original, years, asked)

    // The lent file agrees with the zone's own, and that agrees with the original.
    if lent != own {
      prove every theirs: Contents, layout: Layout {
        if encodes(lent, theirs, layout) { says_the_same(theirs, original.contents(), years) }
      } by {
        prove says_the_same(theirs, mine, years)
        kept_years.agreement_carries_over(theirs.zone, mine.zone, original.contents().zone, years)
      }
    }
  }
}

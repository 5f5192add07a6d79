// The steps that a patch is made of.
import ./card { Card }

// A position counts from 0, in the list as the earlier steps have left it.
pub type Step =
  remove(at: Size)
  | recount(at: Size, reactions: Size)
  | move(from: Size, to: Size)  // `to` is where the post ends up.
  | insert(at: Size, card: Card)

// A publish or a withdrawal, and how it relates to the passage that's kept under its name.
import ./notice { Passage }
import ./protocol { Name }

pub type Edition = publish(Passage) | withdraw(Name)

pub fn Edition.name(self) -> Name {
  match self {
    :publish(passage) => passage.written.name
    :withdraw(name) => name
  }
}

// `Shelf.relation_to` works this out. Where the edition takes the kept condition away, `kept` is
// how that was worded.
pub type Relation =
  | nothing_kept
  | duplicate                  // The text is the kept one, and so is the condition's wording.
  | rewording(kept: Text)      // The text is the kept one, and the condition is equivalent.
  | new_condition(kept: Text)  // The text is the kept one, but the condition may not be equivalent.
  | new_text                   // The condition has the kept wording, as in most publishes.
  | replacement(kept: Text)    // The text and the condition are both new, or it's a withdrawal.

pub fn Relation.is_repeat(self) -> Bool { self is :duplicate | :rewording(_) }

// Returns whether the matching that was done for one relation will do for the other.
pub fn Relation.is_matched_like(self, other: Relation) -> Bool {
  // With either of these two, just the manuals that the new passage reaches are told.
  self == other or (self is :nothing_kept | :new_text and other is :nothing_kept | :new_text)
}

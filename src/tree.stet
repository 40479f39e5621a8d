// A diagram written out in full, with no shared nodes. Only claims use it. It's how they say that
// there's just one normal form for each meaning.

pub spec type Tree = answer(Bool) | question(option: Text, if_absent: Tree, if_present: Tree)

// The answer for a machine that has these options.
pub spec fn Tree.holds(self, options: [Text]) -> Bool {
  match self {
    :answer(answer) => answer
    :question(option, if_absent, if_present) => if options.has(option) {
      if_present.holds(options)
    } else {
      if_absent.holds(options)
    }
  }
}

spec fn Tree.depth(self) -> Int {
  claim result >= 0

  :question(_, if_absent, if_present) = self else return 0
  1 + max(if_absent.depth(), if_present.depth())
}

pub spec fn Tree.starts_after(self, earlier: Str) -> Bool {
  if self is :question(option, _, _) { earlier < option }
}

// It asks about options in alphabetical order, and no question has the same tree on both sides.
pub spec fn Tree.is_normal(self) -> Bool {
  :question(option, if_absent, if_present) = self else return true
  if_absent != if_present
    and if_absent.starts_after(option)
    and if_present.starts_after(option)
    and if_absent.is_normal()
    and if_present.is_normal()
}

// What's left to ask, once it's known whether a machine has an option that no other comes before.
spec fn Tree.given(self, first: Str, is_present: Bool) -> Tree {
  :question(option, if_absent, if_present) = self else return self
  if option != first { self } else if is_present { if_present } else { if_absent }
}

spec fn first_option(one: Tree, other: Tree) -> Text? {
  match (one, other) {
    (:question(a, _, _), :question(b, _, _)) => if a < b { a } else { b }
    (:question(option, _, _), _) | (_, :question(option, _, _)) => option
    else => none
  }
}

// The options of a machine for which two different normal trees give different answers.
pub spec fn difference(one: Tree, other: Tree) -> [Text] {
  decreases one.depth() + other.depth()

  first = first_option(one, other) else return []
  if one.given(first, false) != other.given(first, false) {
    difference(one.given(first, false), other.given(first, false))
  } else {
    difference(one.given(first, true), other.given(first, true)) + [first]
  }
}

pub proof fn normal_trees_differ(one: Tree, other: Tree) {
  require one.is_normal(), other.is_normal(), one != other
  claim one.holds(difference(one, other)) != other.holds(difference(one, other))
  claim every option in difference(one, other) {
    not (one.starts_after(option) and other.starts_after(option))
  }

  decreases one.depth() + other.depth()

  if first_option(one, other) is some(first) {
    is_present = one.given(first, false) == other.given(first, false)
    one_rest = one.given(first, is_present)
    other_rest = other.given(first, is_present)
    prove one_rest.starts_after(first) and other_rest.starts_after(first)
    normal_trees_differ(one_rest, other_rest)
    prove not difference(one_rest, other_rest).has(first)

    // Neither asks about the first option again, so they still differ if the machine gets it.
    earlier_option_is_ignored(one_rest, difference(one_rest, other_rest), first)
    earlier_option_is_ignored(other_rest, difference(one_rest, other_rest), first)
  }
}

proof fn earlier_option_is_ignored(tree: Tree, options: [Text], earlier: Text) {
  require tree.is_normal(), tree.starts_after(earlier)
  claim tree.holds(options + [earlier]) == tree.holds(options)

  if tree is :question(_, if_absent, if_present) {
    earlier_option_is_ignored(if_absent, options, earlier)
    earlier_option_is_ignored(if_present, options, earlier)
  }
}

// Adds each of a tree's questions that isn't listed yet, after those that it leads to.
pub spec fn Tree.added_to(self, listed: [Tree]) -> [Tree] {
  :question(_, if_absent, if_present) = self else return listed
  if listed.has(self) { return listed }
  with_both = if_present.added_to(if_absent.added_to(listed))
  if with_both.has(self) { with_both } else { with_both + [self] }
}

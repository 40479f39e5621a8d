// A rule, a subscription's condition or a passage's, in each form that the broker needs.
import ./diagram { Diagram }
import ./formula { Formula, Machine }
import ./refusal { Refusal }
import ./syntax

// Conditions can be large, and each is used for many matches, so they're shared.
pub type Condition = Frozen<Forms>

pub type Forms {
  pub readonly text: Text,  // As it was written, but on one line with single spaces.
  pub readonly formula: Formula,
  pub readonly diagram: Frozen<Diagram>,
}
  claim every machine: Machine { @diagram.holds(machine) == @formula.holds(machine) }

pub fn parse(text: Str) -> Condition fails Refusal {
  // Every well-formed condition is accepted, and means what it says.
  claim if syntax.parse(text) returns written { succeeds and result.formula == written }

  formula = syntax.parse(text)
  normal_form = Diagram.of(formula) catch _ {
    fail Refusal(:complex, "split the condition into simpler ones")
  }

  Frozen.of(Forms { text: text.words().list().join(" "), formula, diagram: Frozen.of(normal_form) })
}

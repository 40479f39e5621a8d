// A rule, a subscription's condition or a passage's, in each form that the broker needs.
import ./diagram { Diagram, TooComplex }
import ./formula { Formula, Machine }
import ./refusal { Refusal }
import ./syntax
import ./variant_list

// Conditions can be large, and each is used for many matches, so they're shared.
pub type Condition = Frozen<Forms>

pub type Forms {
  pub readonly text: Text,  // As it was written, but on one line with single spaces.
  pub readonly formula: Formula,
  pub readonly diagram: Frozen<Diagram>?,  // Its normal form, unless that's too complex to build.

  // The normal form as a list of variants, if that suits the solver.
  pub readonly variant_list: Formula?,
}
  claim not @text.has('\n')
  claim every machine: Machine {
    if @diagram is some(normal_form) { normal_form.holds(machine) == @formula.holds(machine) }
  }
  claim if @variant_list is some(list) { list.is_equivalent(@formula) }

// The wording had no part in the list. That's so of every condition, since only `parse` makes one.
// As a claim on Forms, it would keep the prover from following a table of rules.
pub spec fn Forms.has_own_variant_list(self) -> Bool { @variant_list == variant_list_of(@diagram) }

// About how much the condition adds to each match's work.
pub fn Forms.node_count(self) -> Int {
  if @diagram is some(normal_form) { normal_form.nodes.size } else { @formula.term_count() }
}

pub fn parse(text: Str) -> Condition fails Refusal {
  // Every well-formed condition is accepted, and means what it says.
  claim if syntax.parse(text) returns written { succeeds and result.formula == written }
  claim if succeeds { result.has_own_variant_list() }

  formula = syntax.parse(text)
  normal_form: Frozen<Diagram>? = Frozen.of(Diagram.of(formula)) catch TooComplex(_) { none }
  Frozen.of(Forms {
    text: text.words().list().join(" "),
    formula,
    diagram: normal_form,
    variant_list: variant_list_of(normal_form),
  })
}

fn variant_list_of(normal_form: Frozen<Diagram>?) -> Formula? { variant_list.of(try normal_form) }

// Words a normal form again, as a list of variants or the opposite of one. A diagram can double
// with each variant, and the solver would then have to rule out each of its paths. The list depends
// only on the diagram, so equivalent conditions still get the same answers.
import ./diagram { Branch, Diagram, Node }
import ./formula { Formula, Machine }

const min_nodes = 20     // The solver is quick to go through a smaller diagram.
const max_terms = 1_200  // That's about as many as fit in a request's line.
const max_work = 1_000_000

// The solver rules a list out a variant at a time, so one that is a little larger than its diagram
// is still the easier of the two. A much larger one would only add clauses to every match.
const max_terms_per_node = 2

// Returns the shorter of the two wordings, or none if the diagram will do as well.
pub fn of(normal_form: Diagram) -> Formula? {
  claim if result is some(wording) {
    every machine: Machine { wording.holds(machine) == normal_form.holds(machine) }
  }

  // A diagram that has doubled asks about the same option in many nodes. One that asks about each
  // option just once is already as small as any list could be.
  nodes = normal_form.nodes
  repeats_an_option = Set.of(nodes.map(node => node.option[..])).size < nodes.size
  if nodes.size < min_nodes or not repeats_an_option { return none }

  term_limit = min(max_terms_per_node * nodes.size, max_terms)
  list = list_for(normal_form, true, term_limit)
  opposite = list_for(
    normal_form,
    false,
    if list is some(found) { found.term_count() - 1 } else { term_limit },
  )
  if opposite is some(shorter) { :negation(shorter) } else { list }
}

data Term { option: Text, is_present: Bool }

// A machine has to meet all of a variant's terms.
type Variant = List<Term>

spec fn meets(machine: Machine, terms: [Term]) -> Bool {
  every term in terms { machine.has(term.option) == term.is_present }
}

// Each variant that has come up. A list of variants holds their positions here.
type Catalog {
  variants: List<Variant> = [[]],
  extensions: Map<(Size, Term), Size> = Map(),
  work: Int = 0,
}
  claim @variants.size > 0 and @variants[0].is_empty()
  claim every key, extended in @extensions {
    key.0 < @variants.size
      and extended < @variants.size
      and @variants[extended] == @variants[key.0] + [key.1]
  }

spec fn is_listed(machine: Machine, list: [Size], variants: [Variant]) -> Bool {
  any at in list { at < variants.size and meets(machine, variants[at]) }
}

spec fn is_within(list: [Size], variants: [Variant]) -> Bool {
  every at in list { at < variants.size }
}

// Lists the machines for which a diagram's answer is `wanted`, unless that gets too long.
fn list_for(normal_form: Diagram, wanted: Bool, term_limit: Int) -> Formula? {
  claim if result is some(list) {
    every machine: Machine {
      list.holds(machine) == (normal_form.holds(machine) == wanted)
    }
  }

  var catalog = Catalog {}, lists = List<List<Size>>()
  for at, node in normal_form.nodes {
    invariant lists.size == at
    invariant every done, list in lists {
      is_within(list, catalog.variants) and every machine: Machine {
        is_listed(machine, list, catalog.variants)
          == (diagram.outcome(normal_form.nodes, :node(done), machine) == wanted)
      }
    }

    list = catalog.merge(
      node.option,
      list_at(node.if_absent, lists, wanted),
      list_at(node.if_present, lists, wanted),
    )
    term_count = list.sum(variant => catalog.variants[variant].size)
    if term_count > term_limit or catalog.work > max_work { return none }
    lists.push(list)
  }

  any_of(list_at(normal_form.root, lists, wanted), catalog.variants)
}

fn list_at(branch: Branch, lists: [List<Size>], wanted: Bool) -> List<Size> {
  match branch {
    :answer(answer) => if answer == wanted { [0] } else { [] }
    :node(at) => lists[at]
  }
}

// Joins the lists for when an option is absent and for when it's present. A variant has to name the
// option only if the other list doesn't take it in.
fn Catalog.merge(edit self, option: Str, if_absent: [Size], if_present: [Size]) -> List<Size> {
  proved require is_within(if_absent, @variants) and is_within(if_present, @variants)
  claim (old @variants).is_prefix_of(@variants) and is_within(result, @variants)
  claim every machine: Machine {
    is_listed(machine, result, @variants)
      == is_listed(machine, if machine.has(option) { if_present } else { if_absent }, old @variants)
  }

  shared = if_absent.filter(at => if_present.has(at))
  only_absent = if_absent.filter(at => not shared.has(at))
  only_present = if_present.filter(at => not shared.has(at))
  @work += if_absent.size + if_present.size + only_absent.size * only_present.size
  without = @restrict(only_absent, Term { option, is_present: false }, only_present)
  shared + without + @restrict(only_present, Term { option, is_present: true }, only_absent)
}

// Adds a term to each variant in a list, unless one of the others takes that variant in.
fn Catalog.restrict(edit self, list: [Size], term: Term, others: [Size]) -> List<Size> {
  proved require is_within(list, @variants) and is_within(others, @variants)
  claim (old @variants).is_prefix_of(@variants) and is_within(result, @variants)
  claim every machine: Machine {
    if machine.has(term.option) == term.is_present {
      is_listed(machine, result, @variants) == is_listed(machine, list, old @variants)
    } else {
      if is_listed(machine, result, @variants) { is_listed(machine, others, old @variants) }
    }
  }

  var restricted = List<Size>()
  for at in list {
    is_taken_in = others.any(other => @variants[other].all(it => @variants[at].has(it)))
    restricted.push(if is_taken_in { at } else { @extend(at, term) })
  }

  restricted
}

fn Catalog.extend(edit self, at: Size, term: Term) -> Size {
  proved require at < @variants.size
  claim (old @variants).is_prefix_of(@variants)
  claim result < @variants.size and @variants[result] == @variants[at] + [term]

  if @extensions.get((at, term)) is some(known) { return known }
  extended = @variants.size
  @work += @variants[at].size
  @variants.push(@variants[at] + [term])
  @extensions[(at, term)] = extended
  extended
}

// allow(deep-input): it joins halves, so a long list makes a shallow tree.
fn any_of(list: [Size], variants: [Variant]) -> Formula {
  proved require is_within(list, variants)
  claim every machine: Machine { result.holds(machine) == is_listed(machine, list, variants) }
  claim terminates

  half = list.size / 2
  match list {
    [] => :constant(false)
    [at] => all_of(variants[at])
    else => :either(any_of(list[..half], variants), any_of(list[half..], variants))
  }
}

// allow(deep-input): so does this.
fn all_of(terms: [Term]) -> Formula {
  claim every machine: Machine { result.holds(machine) == meets(machine, terms) }
  claim terminates

  half = terms.size / 2
  match terms {
    [] => :constant(true)
    [term] => if term.is_present { :option(term.option) } else { :negation(:option(term.option)) }
    else => :both(all_of(terms[..half]), all_of(terms[half..]))
  }
}

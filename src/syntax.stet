// Reads a condition, such as "heated tank and no export motor".
//
//     relation     = alternatives [("requires" | "excludes") alternatives]
//     alternatives = combination {"or" combination}
//     combination  = term {"and" term}
//     term         = ("no" | "not") term | "(" relation ")" | "always" | "never" | option
//     option       = one or more words that aren't keywords
import scan { Scanner }
import ./formula { Formula }
import ./refusal { Refusal }

const max_option_size = 80
const max_nesting = 1_000
const word_bytes = ascii_set_where(byte => byte is 'a'..='z' | '0'..='9' | '-' | '_' | '.' | '/')

// Ignores the case of letters, and the amount of space between words.
pub fn parse(text: Str) -> Formula fails Refusal {
  lower = text.lower_ascii()
  var input = scan.new(lower)
  formula = parse_relation(edit input) catch TooDeep(_) {
    fail Refusal(:syntax, "a condition may nest {max_nesting} deep")
  }

  if input.skip_to_token() is not none { fail expected(input, "\"and\", \"or\" or the end") }
  formula
}

fn parse_relation(edit input: Scanner) -> Formula {
  left = parse_alternatives(edit input)
  if input.eat_keyword("requires", word_bytes) {
    :either(:negation(left), parse_alternatives(edit input))
  } else if input.eat_keyword("excludes", word_bytes) {
    :negation(:both(left, parse_alternatives(edit input)))
  } else {
    left
  }
}

fn parse_alternatives(edit input: Scanner) -> Formula {
  var parts: List<Formula> = [parse_combination(edit input)]
  while input.eat_keyword("or", word_bytes) { parts.push(parse_combination(edit input)) }
  balanced(parts, (left, right) => :either(left, right))
}

fn parse_combination(edit input: Scanner) -> Formula {
  var parts: List<Formula> = [parse_term(edit input)]
  while input.eat_keyword("and", word_bytes) { parts.push(parse_term(edit input)) }
  balanced(parts, (left, right) => :both(left, right))
}

// Joins halves, so that a long list makes a shallow tree.
fn balanced(take parts: List<Formula>, join: fn(take Formula, take Formula) -> Formula) -> Formula {
  require parts.size > 0

  if parts.size == 1 { return parts.remove(0) }
  second_half = parts.split_off(parts.size / 2)
  join(balanced(parts, join), balanced(second_half, join))
}

fn parse_term(edit input: Scanner) -> Formula {
  max_depth max_nesting + 1

  if input.eat_keyword("no", word_bytes) or input.eat_keyword("not", word_bytes) {
    return :negation(parse_term(edit input))
  }

  if input.eat_keyword("always", word_bytes) { return :constant(true) }
  if input.eat_keyword("never", word_bytes) { return :constant(false) }
  if not input.eat_token("(") { return :option(parse_option(edit input)) }

  inner = parse_relation(edit input)
  if not input.eat_token(")") { fail expected(input, "\")\"") }
  inner
}

fn parse_option(edit input: Scanner) -> Text {
  var words = List<Str>()
  loop {
    var ahead = input
    word = ahead.eat_word(word_bytes)
    if word.is_empty() or is_keyword(word) { break }
    words.push(word)
    input = ahead
  }

  if words.is_empty() { fail expected(input, "an option") }
  name = words.join(" ")
  if name.size > max_option_size {
    fail Refusal(:syntax, "an option's name may have {max_option_size} characters")
  }

  name
}

fn is_keyword(word: Str) -> Bool {
  word is "and" | "or" | "no" | "not" | "requires" | "excludes" | "always" | "never"
}

fn expected(input: Scanner, what: Str) -> Refusal {
  column = input.text.size - input.rest.trim_start().size + 1
  Refusal(:syntax, "expected {what} at column {column} of the condition")
}

// The requests that clients send. README.md describes them.
import ./condition { Condition }
import ./refusal { Refusal }

pub const max_line_size = 8 << 10
pub const max_text_size = 64 << 10
const max_name_size = 80

// The name of a manual, a passage or a rule.
pub type Name = Text where is_name(it)

fn is_name(text: Str) -> Bool {
  1 <= text.size <= max_name_size and text.bytes.all(byte => byte is '!'..='~')
}

pub type Request =
  | subscribe(manual: Name, condition: Condition)
  | unsubscribe(manual: Name)
  | publish(passage: Name, condition: Condition, text: Text)
  | withdraw(passage: Name)
  | contents(manual: Name)
  | fetch(passage: Name, manual: Name)
  | sign_in(token: Text)
  | put_rule(name: Name, rule: Condition)
  | drop_rule(name: Name)
  | list_rules

// If there's a `place`, just that many of the waiting notices go before the text. Otherwise all do.
pub data Reply { text: Text, place: Size? = none }

table Command | word: Str {
  subscribe   | "SUBSCRIBE"
  unsubscribe | "UNSUBSCRIBE"
  publish     | "PUBLISH"
  withdraw    | "WITHDRAW"
  contents    | "CONTENTS"
  fetch       | "FETCH"
  sign_in     | "SIGNIN"
  put_rule    | "RULE"
  drop_rule   | "DROP"
  list_rules  | "RULES"
}

fn command_for(word: Str) -> Command? { Command.all.first_where(command => command.word == word) }

pub fn is_command(word: Str) -> Bool { command_for(word) is not none }

// Returns whether lines of text follow this one, which they do even if it's malformed.
pub fn has_text(line: Str) -> Bool { line.words().first() == Command.publish.word }

pub fn parse(line: Str, text: [u8]) -> Request {
  (word, arguments) = cut_word(line)
  (name, rest) = cut_word(arguments)
  command = command_for(word) else fail Refusal(:unknown, "there's no such command")
  match command {
    :subscribe => :subscribe(parse_name(name), condition.parse(rest))
    :unsubscribe => :unsubscribe(parse_name(arguments))
    :publish => :publish(parse_name(name), condition.parse(rest), parse_text(text))
    :withdraw => :withdraw(parse_name(arguments))
    :contents => :contents(parse_name(arguments))
    :fetch => :fetch(parse_name(name), parse_name(rest))
    :sign_in => :sign_in(arguments)
    :put_rule => :put_rule(parse_name(name), condition.parse(rest))
    :drop_rule => :drop_rule(parse_name(arguments))
    :list_rules if arguments.is_empty() => :list_rules
    :list_rules => fail Refusal(:syntax, "RULES takes no arguments")
  }
}

// Returns the first word, and what follows it.
fn cut_word(text: Str) -> (Str, Str) {
  (word, rest) = text.trim().cut(' ')
  (word, (rest else "").trim())
}

fn parse_name(word: Str) -> Name {
  Name.of(word)
    else fail Refusal(:syntax, "a name is one word of 1 to {max_name_size} ASCII characters")
}

// With a control character, such as CR, text could pass for the end of a notice.
fn parse_text(bytes: [u8]) -> Text {
  if bytes.any(byte => byte < ' ' and byte is not '\n' | '\t') {
    fail Refusal(:syntax, "the text has a control character")
  }

  bytes.utf8() else fail Refusal(:syntax, "the text isn't UTF-8")
}

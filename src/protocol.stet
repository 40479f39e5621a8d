// The requests that clients send. README.md describes them.
import ./condition { Condition }
import ./refusal { Refusal }

const max_name_size = 80

// The name of a manual, a passage or a rule.
pub type Name = Text where is_name(it)

fn is_name(text: Str) -> Bool {
  1 <= text.size <= max_name_size and text.bytes.all(byte => byte is '!'..='~')
}

pub type Request = subscribe(manual: Name, condition: Condition) | unsubscribe(manual: Name)

pub fn parse(line: Str) -> Request {
  (command, arguments) = cut_word(line)
  (name, rest) = cut_word(arguments)
  match command {
    "SUBSCRIBE" => :subscribe(parse_name(name), condition.parse(rest))
    "UNSUBSCRIBE" => :unsubscribe(parse_name(arguments))
    else => fail Refusal(:unknown, "there's no such command")
  }
}

// Returns the first word, and what follows it.
fn cut_word(text: Str) -> (Str, Str) {
  (word, rest) = text.trim().cut(' ')
  (word, (rest else "").trim())
}

fn parse_name(word: Str) -> Name {
  Name.of(word)
    else fail Refusal(:syntax, "a name is one word of 1 to {max_name_size} ASCII characters")
}

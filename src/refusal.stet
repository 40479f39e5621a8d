// Why a request was refused.
pub data Refusal { code: Code, detail: Text }

// A client is sent just the word, which is the same for the last three.
pub table Code | word: Str {
  unknown      | "unknown"   // There's no such command.
  token        | "token"     // The token is wrong.
  denied       | "denied"    // Only an engineer may do that.
  syntax       | "syntax"    // The request is malformed.
  exists       | "exists"    // The name is in use.
  missing      | "missing"   // Nothing has that name.
  conflict     | "conflict"  // The rule contradicts the others, or itself.
  full         | "full"      // A quota is used up.
  down         | "down"      // The broker can't do that at the moment.
  hung_up      | "down"      // The client closed its connection, and its time is up.
  maybe_saved  | "down"      // The change wasn't confirmed, but may be on the disk.
}

pub fn Refusal.new(code: Code, detail: Str) -> Refusal { Refusal { code, detail } }

pub fn Refusal.text(self) -> Text { "ERR {@code.word} {@detail}" }

pub fn stopping() -> Refusal { Refusal(:down, "the broker is stopping") }

pub fn hung_up() -> Refusal { Refusal(:hung_up, "you have closed the connection") }

pub fn maybe_saved() -> Refusal { Refusal(:maybe_saved, "it may have been saved") }

// Such a client may be speaking another protocol or guessing, so its later lines aren't run.
pub fn Refusal.ends_connection(self) -> Bool { @code is :unknown | :token }

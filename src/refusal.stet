// Why a request was refused.
pub data Refusal { code: Code, detail: Text }

pub type Code =
  | unknown   // There's no such command.
  | token     // The token is wrong.
  | denied    // Only an engineer may do that.
  | syntax    // The request is malformed.
  | exists    // The name is in use.
  | missing   // Nothing has that name.
  | conflict  // The rule contradicts the others, or itself.
  | full      // A quota is used up.
  | down      // The broker can't do that at the moment.

pub fn Refusal.new(code: Code, detail: Str) -> Refusal { Refusal { code, detail } }

pub fn Refusal.text(self) -> Text { "ERR {@code.name} {@detail}" }

pub fn stopping() -> Refusal { Refusal(:down, "the broker is stopping") }

pub fn hung_up() -> Refusal { Refusal(:down, "you have closed the connection") }

pub fn maybe_saved() -> Refusal { Refusal(:down, "it may have been saved") }

// Such a client may be speaking another protocol or guessing, so its later lines aren't run.
pub fn Refusal.ends_connection(self) -> Bool { @code is :unknown | :token }

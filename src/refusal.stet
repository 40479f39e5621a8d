// Why a request was refused. The client gets "ERR", the code and the detail.
pub data Refusal { code: Code, detail: Text }

pub type Code =
  | unknown   // There's no such command.
  | syntax    // The request is malformed.
  | complex   // The condition is too complex to put in normal form.
  | exists    // The name is in use.
  | missing   // Nothing has that name.
  | conflict  // The rule contradicts the others, or itself.
  | full      // A quota is used up.
  | down      // The broker can't do that at the moment.

pub fn Refusal.new(code: Code, detail: Str) -> Refusal { Refusal { code, detail } }

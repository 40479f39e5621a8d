// What an editor is sent when a passage changes.
import ./condition { Condition }
import ./formula { Machine }
import ./protocol { Name }

// `text` is as it was sent: lines that end with a newline, of which none is a lone ".".
pub data Passage { name: Name, condition: Condition, text: Text }

// Why an editor gets a passage. An example's options are in alphabetical order, between commas.
pub type Reason = example(options: Text) | undecided

pub fn example(machine: Machine) -> Reason { :example(machine.keys().sorted().join(", ")) }

pub data Notice { manual: Name, passage: Frozen<Passage>, reason: Reason }

pub fn Notice.text(self) -> Text {
  reason: Text = match @reason {
    :example("") => "EXAMPLE"
    :example(options) => "EXAMPLE {options}"
    :undecided => "UNDECIDED"
  }

  "CHANGE {@passage.name} {@manual}\nIF {@passage.condition.text}\n{reason}\n{@passage.text}.\n"
}

// About how many bytes `text` returns.
pub fn Notice.size(self) -> Int {
  example_size = if @reason is :example(options) { options.size } else { 0 }
  labels_size = 32 + @passage.name.size + @manual.size
  labels_size + @passage.condition.text.size + example_size + @passage.text.size
}

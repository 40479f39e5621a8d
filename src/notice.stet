// What an editor is sent when their manual changes.
import ./condition { Condition }
import ./formula { Machine }
import ./protocol { Name }

// A passage as its author wrote it, which is all that an editor reads. `text` is lines that end
// with a newline, of which none is a lone ".".
pub type WrittenPassage {
  pub readonly name: Name,
  pub readonly condition: Text,
  pub readonly text: Text,
}
  claim not @condition.has('\n')

pub type Passage { pub readonly condition: Condition, pub readonly written: Frozen<WrittenPassage> }
  claim @written.condition == @condition.text

pub fn Passage.new(name: Name, condition: Condition, text: Str) -> Passage {
  claim identical(result.condition, condition)
  claim result.written.name == name and result.written.text == text

  Passage {
    condition,
    written: Frozen.of(WrittenPassage { name, condition: condition.text, text }),
  }
}

// Why an editor gets a passage. An example's options are in alphabetical order, between commas.
pub type Reason = example(options: Text) | undecided

// An editor who splits this at its commas, and drops the space before each part, gets the machine's
// options and no others.
pub spec fn lists_options(text: [u8], machine: Machine) -> Bool {
  listed = if text.is_empty() { [] } else { text.parts(',') }
  (every option in machine { listed.has(" " + option) })
    and (every part in listed {
      any option in machine { part == " " + option }
    })
}

pub spec fn Reason.shows(self, machine: Machine) -> Bool {
  self is :example(options)
    and not options.has('\n')
    and lists_options(if options.is_empty() { "" } else { " " + options }, machine)
}

pub fn example(machine: Machine) -> Reason {
  require machine.all(option => can_be_listed(option))
  claim result.shows(machine)

  options = machine.keys().sorted()
  proof joined_options_split(options)
  :example(options.join(", "))
}

fn can_be_listed(option: Str) -> Bool {
  not (option.is_empty() or option.has(',') or option.has('\n'))
}

proof fn joined_options_split(options: [[u8]]) {
  require every option in options {
    not (option.is_empty() or option.has(',') or option.has('\n'))
  }

  claim not options.join(", ").has('\n')
  claim options.join(", ").is_empty() == options.is_empty()
  claim if options.size > 0 {
    (" " + options.join(", ")).parts(',') == options.map(option => " " + option)
  }

  decreases options.size

  if options.size > 1 {
    earlier = options[..options.size - 1]
    joined_options_split(earlier)
    parts_join(" " + earlier.join(", "), ',', " " + options[options.size - 1])
  }
}

// A notice can wait for a long time, so it holds only what `size` counts. A Condition can take
// thousands of times the memory of its text.
pub data Notice { manual: Name, news: News }

pub type News = change(Change) | gone(passage: Name) | recheck

// An example can have 1 MiB, so it's shared as it's passed along.
pub data Change { passage: Frozen<WrittenPassage>, number: Int, reason: Frozen<Reason> }

pub fn Notice.text(self) -> Text {
  claim if @news is :change(change) { result == change.text(@manual) }

  match @news {
    :change(change) => change.text(@manual)
    :gone(passage) => "GONE {passage} {@manual}\n"
    :recheck => "RECHECK {@manual}\n"
  }
}

fn Change.text(self, manual: Name) -> Text {
  // The third line says why the editor gets the passage, whatever the names and the text are.
  claim every machine: Machine {
    if @reason.shows(machine) {
      result.parts('\n').get(2) is some(line)
        and line.starts_with("EXAMPLE")
        and lists_options(line["EXAMPLE".size..], machine)
    }
  }

  claim if @reason is :undecided { result.parts('\n').get(2) == "UNDECIDED" }

  reason: Text = match @reason {
    :example("") => "EXAMPLE"
    :example(options) => "EXAMPLE {options}"
    :undecided => "UNDECIDED"
  }

  heading = "CHANGE {@passage.name} {manual} {@number}"
  proof third_line(heading, "IF {@passage.condition}", reason, "{@passage.text}.\n")
  "{heading}\nIF {@passage.condition}\n{reason}\n{@passage.text}.\n"
}

proof fn third_line(first: [u8], second: [u8], third: [u8], rest: [u8]) {
  claim if not (first.has('\n') or second.has('\n') or third.has('\n')) {
    (first + "\n" + second + "\n" + third + "\n" + rest).parts('\n').get(2) == third
  }
}

// About how many bytes `text` returns.
pub fn Notice.size(self) -> Int {
  claim @text().size <= result <= @text().size + 16

  match @news {
    :change(Change { passage, number, reason }) => {
      example_size = if reason is :example(options) { options.size } else { 0 }
      labels_size = 33 + passage.name.size + @manual.size + "{number}".size
      labels_size + passage.condition.size + example_size + passage.text.size
    }
    :gone(passage) => 16 + passage.size + @manual.size
    :recheck => 16 + @manual.size
  }
}

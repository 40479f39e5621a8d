// The passages that the broker keeps.
import server/store
import ./condition { Condition }
import ./edition { Edition, Relation }
import ./notice { Passage }
import ./protocol { Name }
import ./refusal { Refusal }
import ./syntax

const max_passages = 20_000
const max_total_size = 64 << 20  // In bytes.

// The condition is only text until a request needs it. Reading one can take 25 ms, and the result
// can take thousands of times the memory of its text.
pub data Kept { number: Int, condition: Text, text: Text }

fn Kept.size(self) -> Int { @condition.size + @text.size }

// Reads a kept passage's condition.
pub fn parse(text: Str) -> Condition {
  claim if syntax.parse(text) returns written { result.formula == written }

  condition.parse(text) catch _ { panic("only a valid condition is kept") }
}

// A kept condition is for just the machines that a passage is for.
pub spec fn means_the_same(kept: Text, passage: Passage) -> Bool {
  if syntax.parse(kept) returns written { written.is_equivalent(passage.condition.formula) }
}

pub type Shelf {
  pub readonly passages: store.Table<Name, Kept> = store.Table(),
  pub readonly last_number: Int = 0,
  pub readonly change_count: Int = 0,
  total_size: Int = 0,
}

pub Shelf is store.Tables

pub fn Shelf.new() -> Shelf { Shelf {} }

// The relation is true of an edition and this shelf, as far as their bytes can tell.
pub spec fn Shelf.agrees_with(self, relation: Relation, edition: Edition) -> Bool {
  kept = @passages.row(edition.name()) else return relation is :nothing_kept
  has_text = edition is :publish(passage) and passage.written.text == kept.text
  has_wording = edition is :publish(passage) and passage.condition.text == kept.condition
  match relation {
    :nothing_kept => false
    :duplicate => has_text and has_wording
    :new_text => not has_text and has_wording
    :rewording(wording) | :new_condition(wording) =>
      wording == kept.condition and has_text and not has_wording
    :replacement(wording) => wording == kept.condition and not has_text and not has_wording
  }
}

// This is the one place that compares an edition with the kept passage. It takes too long to show
// here that two wordings are equivalent, so it's a rewording only if the caller found that
// `earlier`, for the wording that's still kept.
pub fn Shelf.relation_to(self, edition: Edition, earlier: Relation? = none) -> Relation {
  claim @agrees_with(result, edition)
  claim if result is :rewording(_) { result == earlier }
  claim if earlier is some(relation) and @agrees_with(relation, edition) { result == relation }

  @passages.read(edition.name(), kept => {
    :publish(passage) = edition else return Relation.replacement(kept.condition)
    match (passage.written.text == kept.text, passage.condition.text == kept.condition) {
      (true, true) => :duplicate
      (true, false) if earlier == :rewording(kept.condition) => :rewording(kept.condition)
      (true, false) => :new_condition(kept.condition)
      (false, true) => :new_text
      (false, false) => :replacement(kept.condition)
    }
  }) else :nothing_kept
}

// What the shelf did with a publish or a withdrawal.
pub type Receipt = published(number: Int) | repeated(number: Int) | withdrawn

// The number that a publish took, or that a repeat kept. A withdrawal has none.
pub fn Receipt.number(self) -> Int? {
  match self {
    :published(number) | :repeated(number) => number
    :withdrawn => none
  }
}

// Keeps a passage in place of any that has its name. `earlier` is the relation that it was matched
// with. That can be out of date, if a killed request left a save on its way to the disk.
pub fn Shelf.put(edit self, passage: Passage, earlier: Relation? = none) -> Receipt {
  proved require if earlier is some(:rewording(wording)) { means_the_same(wording, passage) }

  // A number never stands for two sets of machines.
  claim if succeeds and result.number() is some(number) and number <= old @last_number {
    (old @passages).row(passage.written.name) is some(before)
      and (before.condition == passage.condition.text or means_the_same(before.condition, passage))
  }

  // A repeat keeps its number and uses none up. Any other passage takes the next.
  claim if succeeds {
    if (old @passages).row(passage.written.name) is some(before)
        and before.text == passage.written.text
        and (before.condition == passage.written.condition
          or earlier == :rewording(before.condition)) {
      result == :repeated(before.number) and @last_number == old @last_number
    } else {
      result == :published(@last_number) and @last_number == old @last_number + 1
    }
  }

  claim if succeeds {
    @passages.row(passage.written.name) is some(kept)
      and kept.number == result.number()
      and kept.condition == passage.written.condition
      and kept.text == passage.written.text
  }

  claim @passages.differs_only_at(old @passages, passage.written.name)
  claim if fails { identical(self, old self) }
  claim if succeeds { @change_count == old @change_count + 1 }

  // The total moves by as much as the passages do, and stays within its limit.
  claim @total_size - old @total_size == @passages.sum_change(old @passages, Kept.size)
  claim if succeeds { @total_size <= max_total_size }

  written = passage.written
  replaced = @passages.get(written.name)
  is_repeat = @relation_to(:publish(passage), earlier).is_repeat()
  number = if is_repeat and replaced is some(repeated) { repeated.number } else { @last_number + 1 }
  kept = Kept { number, condition: written.condition, text: written.text }
  if replaced is none and @passages.size() >= max_passages {
    fail Refusal(:full, "the broker keeps {max_passages} passages")
  }

  total_size = @total_size - (replaced?.size() else 0) + kept.size()
  if total_size > max_total_size {
    fail Refusal(:full, "the passages may have {max_total_size} bytes in all")
  }

  @passages.put(written.name, kept)
  @total_size = total_size
  @change_count += 1
  if is_repeat { return :repeated(number) }
  @last_number = number
  :published(number)
}

pub fn Shelf.remove(edit self, name: Name) {
  claim fails == ((old @passages).row(name) is none)
  claim @passages.row(name) is none and @passages.differs_only_at(old @passages, name)
  claim @last_number == old @last_number
  claim if succeeds { @change_count == old @change_count + 1 }
  claim @total_size - old @total_size == @passages.sum_change(old @passages, Kept.size)

  removed = @passages.get(name) else fail Refusal(:missing, "there's no passage named {name}")
  @passages.remove(name)
  @total_size -= removed.size()
  @change_count += 1
}

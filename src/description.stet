// Finds where a description ends. A description is a layout operator and then its parts, each of
// which is a character or another description, as in ⿰木⿱日月.

must only panic explicitly

part proofs/description

import ./encoding { is_damage_next, reading }
import ./prose

pub type Arity = Int where 1 <= it <= 3

pub type Role =
  | operator(Arity)
  | part
  | selector  // It chooses a variant of the part before it, and so belongs to that part.
  | other

// Punctuation is never a part, so an unfinished description can't swallow a full stop. Nor is ？,
// since two unreadable parts needn't be the same part.
pub table role(character: Char) -> Role {
  '\u{4E00}'..='\u{9FFF}' => :part  // Han
  '⿲' or '⿳'            => :operator(3)
  '⿾' or '⿿'            => :operator(1)
  '⿰'..='⿽' or '㇯'     => :operator(2)
  '\u{2E80}'..='\u{2FDF}' or '\u{31C0}'..='\u{31EE}' => :part  // radicals and strokes
  '々' or '〇'            => :part
  '\u{3400}'..='\u{4DBF}' or '\u{20000}'..='\u{3FFFF}' => :part    // rarer Han
  '\u{F900}'..='\u{FAFF}' => :part                                 // compatibility variants
  '\u{E000}'..='\u{F8FF}' or '\u{100000}'..='\u{10FFFD}' => :part  // a publisher's own characters
  '\u{FE00}'..='\u{FE0F}' or '\u{E0100}'..='\u{E01EF}' => :selector
  else                    => :other
}

// The roles again, as README.md gives them. test/roles.py checks them against Unicode's own data.
pub proof fn roles_are_as_documented(character: Char) {
  spec point = Int(character)
  claim (role(character) == :operator(1)) == ['⿾', '⿿'].has(character)
  claim (role(character) == :operator(2))
    == ['⿰', '⿱', '⿴', '⿵', '⿶', '⿷', '⿸', '⿹', '⿺', '⿻', '⿼', '⿽', '㇯'].has(character)
  claim (role(character) == :operator(3)) == ['⿲', '⿳'].has(character)
  claim (role(character) == :selector) == (0 <= point - 0xFE00 < 16 or 0 <= point - 0xE0100 < 240)
  claim (role(character) == :part)
    == (is_han(point) or is_radical_or_stroke(point) or is_publishers_own(point))
}

spec fn is_han(point: Int) -> Bool {
  point is 0x3005 | 0x3007 | 0x3400..=0x4DBF | 0x4E00..=0x9FFF | 0xF900..=0xFAFF
    or point / 0x10000 is 2 | 3
}

spec fn is_radical_or_stroke(point: Int) -> Bool { point is 0x2E80..=0x2FDF | 0x31C0..=0x31EE }

spec fn is_publishers_own(point: Int) -> Bool { point is 0xE000..=0xF8FF | 0x100000..=0x10FFFD }

// How far a description has got. Each operator fills one place and opens some more, so the total
// of open places is enough to find the end, at any depth and without a stack.
pub type Progress { pub readonly missing_parts: Size, follows_part: Bool }

pub fn Progress.new() -> Progress {
  claim result.tally() == Tally {}

  Progress { missing_parts: 1, follows_part: false }
}

// A Progress as claims see it, with no limit on its count.
pub spec data Tally { missing_parts: Int = 1, follows_part: Bool = false }

pub spec fn Progress.tally(self) -> Tally {
  Tally { missing_parts: @missing_parts, follows_part: @follows_part }
}

// The tally after one more character, or none if that doesn't belong to the description.
pub spec fn Tally.after(self, next: Role) -> Tally? {
  match next {
    :part if @missing_parts > 0 => Tally { missing_parts: @missing_parts - 1, follows_part: true }
    :operator(arity) if @missing_parts > 0 => Tally {
      missing_parts: @missing_parts - 1 + arity,
      follows_part: false,
    }
    :selector if @follows_part => self
    else => none
  }
}

// Returns false if the character doesn't belong to the description.
inline fn Progress.accept(edit self, next: Role) -> Bool {
  // Other text is never drawn in, and a finished description takes only its last part's selectors.
  claim if next is :other { not result }
  claim if next is :part | :operator(_) { result == (old @missing_parts > 0) }
  claim if next is :selector { result == old @follows_part }

  // A character that's refused changes nothing.
  claim if result { (old self).tally().after(next) == @tally() } else { self == old self }

  match next {
    :part if @missing_parts > 0 => {
      @missing_parts -= 1
      @follows_part = true
    }
    :operator(arity) if @missing_parts > 0 => {
      @missing_parts = Size.of(@missing_parts + arity - 1) else panic("no book has 2^55 bytes")
      @follows_part = false
    }
    :selector => return @follows_part
    :part | :operator(_) | :other => return false
  }

  true
}

// The bytes that belong to a description. If it hasn't ended, later input may add to them.
pub data Extent { size: Size, has_ended: Bool, runs_into_damage: Bool = false }

// How many bytes a description takes, its tally there, and whether it stopped for lack of input.
// shape.stet proves that this is where its tree of operators and parts ends.
pub spec data Reach { size: Int, tally: Tally, is_cut_off: Bool }

pub spec fn reach(bytes: [u8], tally: Tally) -> Reach {
  decreases bytes.size
  claim 0 <= result.size <= bytes.size
  claim if result.is_cut_off { bytes.size - result.size < 4 }
  claim result.is_cut_off == (reading(bytes[result.size..]) is :cut_off)

  if reading(bytes) is :character(character, width) and tally.after(role(character)) is some(next) {
    rest = reach(bytes[width..], next)
    Reach { ..rest, size: width + rest.size }
  } else {
    Reach { size: 0, tally, is_cut_off: reading(bytes) is :cut_off }
  }
}

// Reads as much of a description as the bytes hold. `is_last` says that no input follows them.
pub inline fn Progress.scan(edit self, bytes: [u8], is_last: Bool) -> Extent {
  spec whole = reach(bytes, (old self).tally())
  claim result.size <= bytes.size
  claim result.size == whole.size and @tally() == whole.tally
  claim result.has_ended == (is_last or not whole.is_cut_off)
  claim result.runs_into_damage == (result.has_ended and is_damage_next(bytes[whole.size..]))

  var size: Size = 0
  loop {
    spec rest = reach(bytes[size..], @tally())

    invariant whole == Reach { ..rest, size: size + rest.size }

    match encoding.read_first(bytes[size..]) {
      :character(character, width) => {
        if not @accept(role(character)) { break }
        size += width
      }
      :cut_off if size == bytes.size or not is_last => return Extent { size, has_ended: is_last }
      :cut_off | :damaged => return Extent { size, has_ended: true, runs_into_damage: true }
    }
  }

  Extent { size, has_ended: true }
}

pub spec fn starts_with_operator(bytes: [u8]) -> Bool {
  reading(bytes) is :character(first, _) and role(first) is :operator(_)
}

pub spec fn is_selector_next(bytes: [u8]) -> Bool {
  reading(bytes) is :character(first, _) and role(first) is :selector
}

pub fn starts_here(bytes: [u8]) -> Bool {
  claim result == starts_with_operator(bytes)

  bytes.first() is some(byte) and encoding.first_operator <= byte <= encoding.subtraction
}

// Whether the bytes are one finished description, and nothing else.
pub spec fn is_finished(bytes: [u8]) -> Bool {
  all = reach(bytes, Tally {})
  starts_with_operator(bytes) and all.size == bytes.size and all.tally.missing_parts == 0
}

pub fn is_whole(bytes: [u8]) -> Bool {
  claim result == is_finished(bytes)

  var progress = Progress()
  extent = progress.scan(bytes, is_last: true)
  starts_here(bytes) and extent.size == bytes.size and progress.missing_parts == 0
}

pub data Need { operator: Char, parts: Arity }

// Says how many parts each operator of an unfinished description still needs, in the order that a
// typist would supply them. A part that has been begun counts as given.
pub fn needs(typed: Str) -> List<Need> {
  var open = List<Need>()
  for character in typed.chars {
    if role(character) is :selector { continue }
    if open.pop() is some(need) and need.parts > 1 {
      open.push(Need { ..need, parts: need.parts - 1 })
    }

    if role(character) is :operator(parts) { open.push(Need { operator: character, parts }) }
  }

  open.reversed()
}

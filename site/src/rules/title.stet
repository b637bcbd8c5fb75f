// Compares the titles that different schools give a course. It leans toward finding a likeness,
// since a needless question costs one click, and a missed repeat is a false record.
import unicode
import ./title_words

// "Honors Alg. II B" has the word "algebra", the number 2 and the part 2.
pub type Title {
  pub readonly words: List<Text> = [],
  number: Int? = none,
  pub readonly part: Int? = none,
  pub readonly says_repeat: Bool,
}

// Each of these has its spaces, so that it only matches whole words.
const phrases = [
  (" u s ", " us "),
  (" p e ", " pe "),
  (" a p ", " ap "),
  (" united states ", " us "),
  (" physical education ", " pe "),
  (" phys ed ", " pe "),
  (" language arts ", " english "),
  (" advanced placement ", " ap "),
  (" credit recovery ", " "),
  (" pre ap ", " "),
  (" pre ", " pre"),
]

const number_words = ["one", "two", "three", "four"]
const ordinals = [("1 st", "first"), ("2 nd", "second"), ("3 rd", "third"), ("4 th", "fourth")]

// These part a numeral from its letter, as in "IIIA".
const numeral_phrases = list_numeral_phrases()

fn list_numeral_phrases() -> List<(Text, Text)> {
  var found = List<(Text, Text)>()
  for numeral in ["i", "ii", "iii", "iv"] {
    for letter in ["a", "b", "c", "h"] {
      // "IB" is also a level, so `part_in` decides what it means.
      if numeral + letter != "ib" { found.push((" {numeral}{letter} ", " {numeral} {letter} ")) }
    }
  }

  found
}

// These read "2nd Semester" and "Semester Two" as "Semester 2".
const term_phrases = list_term_phrases()

fn list_term_phrases() -> List<(Text, Text)> {
  var found = List<(Text, Text)>()
  for at, (figure, word) in ordinals {
    for term in term_words {
      for phrase in [" {figure} {term} ", " {word} {term} ", " {term} {number_words[at]} "] {
        found.push((phrase, " {term} {at + 1} "))
      }
    }
  }

  found
}

// These say how a course was taught, and not what it was about.
const filler = [
  "honors", "hon", "h", "ap", "cp", "adv", "advanced", "intro", "introduction", "general", "summer",
  "online", "repeat", "retake", "and", "of", "the", "to", "in", "with",
]

const repeat_words = ["repeat", "retake", "credit recovery"]

const term_words = [
  "s", "sem", "semester", "t", "tri", "trimester", "q", "quarter", "term", "half", "pt", "part",
]

// These are usually whole in one term, so two terms of one are as likely a repeat as two halves.
const one_term_subjects = [
  "health", "government", "economics", "civics", "psychology", "sociology", "speech", "finance",
]

fn spell_out(word: Str) -> Str {
  match word {
    "alg" => "algebra"
    "bio" => "biology"
    "chem" => "chemistry"
    "econ" => "economics"
    "eng" | "ela" => "english"
    "geom" => "geometry"
    "gov" | "govt" => "government"
    "hist" => "history"
    "lit" => "literature"
    "span" => "spanish"
    "w" | "wld" | "wrld" => "world"
    "american" | "amer" | "am" | "usa" => "us"
    "gym" => "pe"
    else => word
  }
}

// One school's English I is another's English 9.
fn read_number(word: Str) -> Int? {
  match word {
    "i" | "freshman" => 1
    "ii" | "sophomore" => 2
    "iii" | "junior" => 3
    "iv" | "senior" => 4
    "v" => 5
    else => word.parse_digits(10).map(number => if 9 <= number <= 12 { number - 8 } else { number })
  }
}

// A first word is a catalog code if it has three digits in a row. Returns it, and what follows it.
fn split_code(title: Str) -> (Str, Str)? {
  (first, others) = unicode.split_prefix_where(title, char => not char.is_space())
  if has_three_digits_in_a_row(first) { (first, unicode.trim(others)) } else { none }
}

// Sets aside as many of a title's first codes as it can, so long as a word that names a subject is
// left. Returns what's left, and how that reads.
fn set_codes_aside(text: Str) -> (Str, Title) {
  whole = unicode.trim(text)
  var tails = List<Str>()
  while split_code(tails.last() else whole) is some((_, others)) { tails.push(others) }
  for tail in reverse tails {
    title = read_words(tail)
    if title.names_subject() { return (tail, title) }
  }

  (whole, read_words(whole))
}

pub fn without_code(title: Str) -> Str { set_codes_aside(title).0 }

fn has_three_digits_in_a_row(word: [u8]) -> Bool {
  var run = 0
  for byte in word {
    run = if byte.is_digit() { run + 1 } else { 0 }
    if run == 3 { return true }
  }

  false
}

pub fn Title.new(text: Str) -> Title {
  (name, reading) = set_codes_aside(text)
  var title = reading

  // A code that isn't set aside is the course's name, even one such as "1200310" that has no word.
  if not title.names_subject() and split_code(name) is some((code, _)) {
    title.words.push(title_words.plain(code).trim())
  }

  title.words.sort()
  title
}

// What one word says about a course.
type Meaning = subject(Text) | number(Int) | part(Int) | season(Int) | ib | nothing

fn meaning_of(word: Str, previous: Str) -> Meaning {
  if read_number(word) is some(number) {
    return if term_words.has(previous) { :part(number) } else { :number(number) }
  }

  match word {
    "a" => :part(1)
    "b" => :part(2)
    "c" => :part(3)
    "fall" => :season(1)
    "spring" => :season(2)
    "ib" => :ib
    else => if filler.has(word) or term_words.has(word) {
      :nothing
    } else {
      :subject(spell_out(word))
    }
  }
}

fn read_words(text: Str) -> Title {
  clauses = title_words.for_look_alikes(text)
  standard = clauses.map(clause => with_phrases_rewritten(clause)).join("")
  all = standard.words().list()
  meanings =
    List.filled_by(all.size, at => meaning_of(all[at], if at == 0 { "" } else { all[at - 1] }))
  (words, number) = subject_and_number_in(meanings)
  Title {
    part: part_in(meanings, ib_may_be_a_half: number is none and not lasts_one_term(words)),
    words,
    number,
    says_repeat: clauses.any(clause => repeat_words.any(word => clause.contains(" {word} "))),
  }
}

// The first number counts. Failing that, a spelled one does, but only at the end of a subject, and
// so not in "Four-Week Geometry".
fn subject_and_number_in(meanings: [Meaning]) -> (List<Text>, Int?) {
  words = meanings.filter_map(one => if one is :subject(word) { copy word } else { none })
  if meanings.first_where(one => one is :number(_)) is some(:number(number)) {
    return (words, number)
  }

  if words is [_, .., last] and number_words.find(last) is some(at) {
    return (words[..words.size - 1], at + 1)
  }

  (words, none)
}

// The last part that's named counts. Failing that, "Algebra IB" may be the second half of Algebra
// I, and reading it so can only add a question. A season is the last resort, since in
// "Algebra 1A (Spring)" it only says when that part was taken.
fn part_in(meanings: [Meaning], ib_may_be_a_half: Bool = false) -> Int? {
  if meanings.last_where(one => one is :part(_)) is some(:part(part)) { return part }
  if ib_may_be_a_half and meanings.has(:ib) and meanings[0] != :ib { return 2 }
  if meanings.last_where(one => one is :season(_)) is some(:season(part)) { part } else { none }
}

fn with_phrases_rewritten(clause: Str) -> Text {
  var text = Text(clause)
  for (phrase, replacement) in phrases { replace_all(edit text, phrase, replacement) }
  for (phrase, replacement) in numeral_phrases { replace_all(edit text, phrase, replacement) }

  // There are many of these, and few titles name a term.
  if text.words().list().any(word => term_words.has(word)) {
    for (phrase, replacement) in term_phrases { replace_all(edit text, phrase, replacement) }
  }

  text
}

// Two phrases in a row share a space, so one pass would miss the second.
fn replace_all(edit text: Text, phrase: Str, replacement: Str) {
  while text.contains(phrase) { text = text.replace(phrase, replacement) }
}

// The words that a look-alike has to have. Beside a part, a P is a label, as in "Algebra 1A (P)",
// so it hides no repeat. It's still one of the `words`, so only halves that agree on it join
// unasked.
fn Title.subject(self) -> List<Text> { @words.filter(word => word != "p" or @part is none) }

fn Title.names_subject(self) -> Bool { @subject().any(word => not number_words.has(word)) }

fn lasts_one_term(words: [Text]) -> Bool { words.any(word => one_term_subjects.has(word)) }

// Two words match if one is short for the other, or if they're long and one slip apart.
fn words_match(a: [u8], b: [u8]) -> Bool {
  shorter = min(a.size, b.size)
  if shorter >= 3 and (a.starts_with(b) or b.starts_with(a)) { return true }
  a == b or (shorter >= 6 and is_one_slip_apart(a, b))
}

// A slip is a letter that's wrong, missing or extra, or two that are swapped.
fn is_one_slip_apart(a: [u8], b: [u8]) -> Bool {
  var at = 0
  while at < min(a.size, b.size) - 1 and a[at] == b[at] { at += 1 }
  (x, y) = (a[at..], b[at..])
  x[1..] == y[1..]
    or x[1..] == y
    or x == y[1..]
    or (min(x.size, y.size) >= 2 and x[0] == y[1] and x[1] == y[0] and x[2..] == y[2..])
}

fn Title.is_within(self, other: Title) -> Bool {
  subject = @subject()
  not subject.is_empty()
    and subject.all(word => other.words.any(theirs => words_match(word, theirs)))
}

pub fn Title.is_same_course(self, other: Title) -> Bool {
  @words == other.words and (@number else 1) == (other.number else 1)
}

pub fn Title.looks_like(self, other: Title) -> Bool {
  claim if self == other { result }

  if @is_same_course(other) { return true }
  if (@number else 1) == (other.number else 1) { return @is_within(other) or other.is_within(self) }
  (@number is none or other.number is none) and @is_within(other) and other.is_within(self)
}

// Says whether the titles alone make it plain that this term carries on from an earlier one.
pub fn Title.carries_on(self, earlier: Title) -> Bool {
  if @says_repeat or earlier.says_repeat { return false }
  if @subject().is_empty() or not @is_same_course(earlier) { return false }

  // A title that names no part can follow a first part, but after a later one it's likely a repeat.
  not lasts_one_term(@words) and (@part else 2) > (earlier.part else 1)
}

// What two lines' titles have to be, if they're joined without asking. They name one subject, which
// doesn't usually last one term. If the earlier names a part, the later names a higher one, or else
// names none and follows the first.
pub spec fn are_plain_halves(earlier: Title, later: Title) -> Bool {
  earlier.words == later.words
    and not later.words.is_empty()
    and (if earlier.part is some(first) { first < (later.part else 2) } else { true })
    and (earlier.number else 1) == (later.number else 1)
    and not earlier.says_repeat
    and not later.says_repeat
    and every word in later.words { not one_term_subjects.has(word) }
}

// Splits a title into words, which is done in two ways that differ on purpose. A look-alike only
// costs a question, so that reading is generous. A pasted row's level adds points to the average,
// so that one is strict.
//
//   Title          For a look-alike     For a level
//   "English 10H"  english, 10, h       english, 10h
//   "H.S. Art"     h, s, art            hs, art
//   "A&P"          a, p, read as AP     a, p
//   "Women's Café" womens, cafe         women, s, café
import text_search
import unicode

// A run of letters and digits, with the word before it, and the `gap` of other characters between.
data Word { previous: Str, gap: Str, text: Str }

fn is_in_word(char: Char) -> Bool { char.is_digit() or unicode.is_letter(char) }

fn split(text: Str, has_digits_apart: Bool = false) -> List<Word> {
  var words = List<Word>(), rest = text, previous: Str = ""
  loop {
    (gap, tail) = unicode.split_prefix_where(rest, char => not is_in_word(char))
    if tail.is_empty() { return words }
    (word, after) = unicode.split_prefix_where(
      tail,
      char => is_in_word(char) and (not has_digits_apart or char.is_digit() == tail[0].is_digit()),
    )
    words.push(Word { previous, gap, text: word })
    (previous, rest) = (word, after)
  }
}

// Returns the title's clauses, each `plain`. A P after a part's letter begins a new one, so that
// the two letters of "1A-P" or "A (P)" are never the phrase "A P".
pub fn for_look_alikes(title: Str) -> List<Text> {
  var clauses: List<Text> = [""]
  for word in split(title) {
    if word.is_p_after_a_part() {
      clauses.push(word.text)
    } else {
      clauses[clauses.size - 1].add("{word.gap}{word.text}")
    }
  }

  clauses.map(clause => plain(clause))
}

fn Word.is_p_after_a_part(self) -> Bool {
  ends_number = @previous.bytes is [.., '0'..='9', 'a' | 'A']
  is_bracketed = @previous is "a" | "A" and (@gap.has('(') or @gap.has('['))
  @text is "p" | "P" and (ends_number or is_bracketed)
}

// Keeps only letters and digits, with no case or accents, and one space round each run of either.
pub fn plain(text: Str) -> Text {
  folded = text_search.fold(text).replace("'", "").replace("’", "")
  " {split(folded, has_digits_apart: true).map(word => word.text).join(" ")} "
}

// Any punctuation parts two words, except between initials. So "A.P." is "ap" and "H.S." is "hs",
// but "A&P" and "Algebra A (P)" have no "ap".
pub fn for_level(title: Str) -> List<Text> {
  lowered = unicode.lower(title)
  var words = List<Text>()
  for word in split(lowered) {
    are_initials = is_initial(word.previous) and word.gap == "." and is_initial(word.text)
    is_ap = word.previous == "a" and word.gap is ". " | "-" | "/" and word.text == "p"
    if are_initials or is_ap { words[words.size - 1].add(word.text) } else { words.push(word.text) }
  }

  words
}

fn is_initial(word: Str) -> Bool { word.size == 1 and not word[0].is_digit() }

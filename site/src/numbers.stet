// Finds the numbers in what stands between words, for telling whether a sentence gives one away.
import unicode
import ./tokens

// What a character does to the number that's being read.
type Role =
  // A digit, a letter as in "3rd", or the sign in "3.5" or "1/2".
  | continues
  // The comma in "1,000", which is the same number without it.
  | groups_thousands
  // Such as ½, or a footnote's ¹, which isn't part of the number before it.
  | stands_alone
  | ends

// Each is whole, and in plain characters, so "½" is "1/2".
pub fn find(between: Str) -> List<Text> {
  var spaced = "", rest = between, follows_digit = false
  while rest.next_char() is some(c) {
    match role(c, follows_digit, rest) {
      :continues => spaced.push_char(c)
      :groups_thousands => {}
      :stands_alone => spaced.add(" {c} ")
      :ends => spaced.push(' ')
    }

    follows_digit = unicode.is_digit(c)
  }

  spaced.words().list().map(number => unicode.nfkc(number).replace("\u{2044}", "/"))
}

fn role(c: Char, follows_digit: Bool, after: Str) -> Role {
  if tokens.is_in_run(c) or unicode.is_digit(c) { return :continues }
  if unicode.category(c) is :other_number | :letter_number { return :stands_alone }
  if not follows_digit { return :ends }

  // Four are enough to tell whether there are just three.
  digits_after = unicode.split_prefix_where(after.first_chars(4), unicode.is_digit).0.char_count()
  match c {
    '.' | '/' if digits_after > 0 => :continues
    ',' if digits_after == 3 => :groups_thousands
    else => :ends
  }
}

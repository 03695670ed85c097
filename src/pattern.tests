test "a star stands for any run of characters, and the whole name has to match" {
  expect Pattern("*.pem").matches(each("site.pem", ".pem", "a.pem.pem", "é\n.pem"))
  expect not Pattern("*.pem").matches(each("site.pem.txt", "site.PEM", "sitepem"))
  expect Pattern("a*a").matches("aa") and not Pattern("a*a").matches("a")
}

test "every character of a pattern but a star is literal" {
  text = each("a?", "[ab]", "\{a,b}", "a\\", "\\a", "\\?")
  expect Pattern(text).matches(text) and not Pattern(text).matches(each("a", "ab", "?"))
  expect Pattern("\\*").matches("\\a") and not Pattern("\\*").matches("*")
}

fn matches_plainly(text: [Char], name: [Char]) -> Bool {
  first = text.first() else return name.is_empty()
  if first == '*' and matches_plainly(text[1..], name) { return true }
  if name.is_empty() or first != '*' and first != name[0] { return false }
  matches_plainly(if first == '*' { text } else { text[1..] }, name[1..])
}

// Returns every text of up to four characters, from a few that are likely to go wrong.
fn short_texts() -> List<Text> {
  var texts: List<Text> = [""]
  for _ in 0..4 {
    texts = texts.flat_map(text => ["*", "?", "\\", "a", "é"].map(next => text + next))
    texts.push("")
  }

  texts
}

test "a pattern agrees with a plain matcher" {
  texts = short_texts()
  for text in texts {
    pattern = Pattern(text)
    for name in texts {
      expect pattern.matches(name) == matches_plainly(text.char_list(), name.char_list())
    }
  }
}

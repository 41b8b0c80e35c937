import ./helpers { expect_annotated }
import ./listing

const documented: [u8] = embed "../PHRASES.md"

test "every example in the tables of PHRASES.md has the meaning that's beside it" {
  var count = 0
  for row in documented.utf8_lossy().lines() {
    (_, some(rest)) = row.cut_text("| `") else continue
    (example, some(meaning)) = rest.cut_text("` | ") else panic("an example has a meaning")
    expect_annotated("# 2027-01-06\nby {example} [= {meaning.trim_suffix(" |")}]")
    count += 1
  }

  expect count >= 58  // A change of layout mustn't hide the rows.
}

test "annotating twice can be undone twice" {
  once = annotate("# 2027-01-06\ntoday", Conventions {})
  twice = annotate(once, Conventions {})
  expect twice == "# 2027-01-06\ntoday [= Wed 2027-01-06] [ [=]= Wed 2027-01-06]".bytes
  expect brackets.remove(twice) == once
}

pub const vocabulary: [Str] = [
  "the", "a", "of", "in", "on", "by", "from", "after", "before", "ago", "within", "between", "and",
  "or", "to", "through", "next", "last", "this", "end", "mid", "early", "first", "second", "day",
  "days", "week", "month", "quarter", "year", "weekend", "working", "today", "Friday", "March",
  "Q1", "EOD", "0", "2", "31st", "2027", "9999", "999999999", "3/4", "0000-01-01", "9999-12-31",
  "-", ",", "(", ")", ".", "\n", "\n# ", "[=", "]", "’",
]

pub type WordNumber = Int where 0 <= it < vocabulary.size

test "any jumble of date words comes back, and is listed" (
  words: List<(WordNumber, Bool)>,
  is_early: Bool,
) {
  first_mark = vocabulary.find("-") else panic("the marks come last, from the hyphen on")
  var text = if is_early { "# 0000-01-01\n" } else { "# 9999-12-31\n" }
  for (word, is_joined) in words {
    text.add("{if is_joined and word >= first_mark { "" } else { " " }}{vocabulary[word]}")
  }

  expect brackets.remove(annotate(text, Conventions {})) == text.bytes
  _ = listing.report(listing.entries("notes", text, Conventions {}))
}

test "nested phrases, ranges, lists and quotations are read in a file with CR LF" {
  notes = """
    # 2027-01-06
    We will close by the end of next quarter [= Wed 2027-06-30].
    We will pay on the Friday after the 15th [= Fri 2027-01-22].
    We will file 3 working days before the last Friday of next month [= Tue 2027-02-23].
    We will shut 30 December-2 January 2029 [= Sat 2028-12-30 to Tue 2029-01-02].
    We will meet Monday [= Mon 2027-01-18] or Tuesday of the week of 20 January [= Tue 2027-01-19].
    > We will sign a week from
    > next Tuesday [= Tue 2027-01-19].
    """
  expect_annotated(notes.replace("\n", "\r\n"))
}

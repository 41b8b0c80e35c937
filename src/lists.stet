// Gives a name in a list of phrases the week, month or year of its neighbor.
part of grammar

// In "Monday or Tuesday next week" and in "next week on Monday or Tuesday", both days are next
// week.
fn share_along_lists(edit all: [Found], tokens: [Token]) {
  claim every at, found in all {
    found.start == (old all)[at].start and found.end == (old all)[at].end
  }

  for i in reverse 1..all.size {
    if is_list(all[i - 1], all[i], tokens)
        and sharing(all[i - 1].phrase.chain, all[i].phrase.chain) is some(chain)
        and not has_period_between(all[i - 1], all[i], tokens) {
      all[i - 1].phrase.chain = chain
    }
  }

  for i in 1..all.size {
    if is_list(all[i - 1], all[i], tokens)
        and in_same_week(all[i - 1], all[i].phrase.chain, tokens) is some(chain) {
      all[i].phrase.chain = chain
    }
  }
}

fn is_list(first: Found, second: Found, tokens: [Token]) -> Bool {
  between = tokens[first.end..second.start].map(token => token.text)
  first.phrase.until is none
    and between is ["and" | "or" | "to" | "until" | "," | "/" | "—"] | [",", "and" | "or"]
}

// In "Thursday or next week, on Friday", the week is only the Friday's.
fn has_period_between(first: Found, second: Found, tokens: [Token]) -> Bool {
  var cursor = Cursor { tokens, at: second.start }
  first.phrase.chain.anchor is :weekday(_, _) | :day_of_month(_)
    and eat_chain(edit cursor)?.grain() is some(:week | :month)
}

// Puts a weekday that's alone in the week of the one before it. That's only done if the week was
// written first, since in "Monday next week or Friday" the Friday may be this week's.
fn in_same_week(first: Found, second: Chain, tokens: [Token]) -> Chain? {
  :weekday(day, none) = second.anchor else return none
  :weekday_in(earlier) = try first.phrase.chain.steps.last() else return none
  var last_word = Cursor { tokens, at: first.end - 1 }
  if not second.steps.is_empty() or last_word.eat_weekday() != earlier { return none }
  var chain = copy first.phrase.chain
  chain.steps[chain.steps.size - 1] = :weekday_in(day)
  chain
}

// Puts a name that's alone in the week, month or year of the phrase after it. That's only done if
// it comes earlier there, since in "Friday or Monday next week" the Friday may be this week's.
// The start of a range shares with its end in the same way.
fn sharing(first: Chain, second: Chain) -> Chain? {
  for at, step in reverse second.steps {
    own: Step = match (first.anchor, step) {
      (:weekday(day, none), :weekday_in(later)) if Int(day) < Int(later) => :weekday_in(day)
      (:day_of_month(day), :days_in(later, _)) if day < later => :days_in(day, day)
      (:month(month, none), :month_in(later)) if Int(month) <= Int(later) => :month_in(month)
      (:quarter(quarter), :quarter_in(later)) if quarter < later => :quarter_in(quarter)
      (_, :days_in(_, _) | :check(_, _) | :part(_)) => continue
      else => return none
    }

    return Chain { anchor: second.anchor, steps: second.steps[..at] + [own] + first.steps }
  }

  none
}

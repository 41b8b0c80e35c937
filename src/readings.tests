import ./conventions { Conventions }
import ./phrases { Anchor, Chain, Step }

fn phrase(anchor: Anchor, steps: List<Step> = []) -> Phrase {
  Phrase { chain: Chain { anchor, steps } }
}

// Wednesday 6 January 2027, unless another date is given.
fn resolved(asked: Phrase, written: Anchor = :iso(2027, 1, 6)) -> Resolution {
  resolve(asked, :whole, phrase(written), Conventions { direction: [:ahead, :recent] }.choices())
}

test "readings that differ are all shown, earliest first" {
  friday = resolved(phrase(:weekday(:friday, :next)))
  expect friday.label() == "Fri 2027-01-08 or Fri 2027-01-15" and friday.is_doubtful()
  expect resolved(phrase(:numeric(3, 4, none))).label() == "Thu 2027-03-04 or Sat 2027-04-03"
}

test "readings that agree are shown once" {
  tuesday = resolved(phrase(:weekday(:tuesday, :next)))
  expect tuesday.label() == "Tue 2027-01-12" and not tuesday.is_doubtful()
  expect resolved(phrase(:periods_away(:week, 1))).label() == "Mon 2027-01-11 to Sun 2027-01-17"
}

test "an impossible date is only reported if there's no other" {
  expect resolved(phrase(:numeric(13, 4, none))).label() == "Tue 2027-04-13"
  impossible = resolved(phrase(:numeric(13, 13, none)))
  expect impossible.label() == "! no such date" and impossible.is_doubtful()
}

test "a wrong weekday is flagged" {
  wrong = resolved(phrase(:day_of_month(15), [:check(:thursday, none)]))
  expect wrong.label() == "Fri 2027-01-15 (! not a Thursday)" and wrong.is_doubtful()
  expect resolved(phrase(:day_of_month(15), [:check(:thursday, none), :beyond(1, :day, :after)]))
      .label()
    == "Sat 2027-01-16 (! 2027-01-15 is not a Thursday)"
}

test "a heading is read in the same order as its note's dates" {
  expect resolved(phrase(:days_away(1)), :numeric(3, 4, 2027)).label()
    == "Fri 2027-03-05 or Sun 2027-04-04"
  expect resolved(phrase(:numeric(6, 5, none)), :numeric(13, 4, 2027)).label() == "Thu 2027-05-06"
}

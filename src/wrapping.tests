import ./helpers { expect_annotated }

test "a phrase runs on across a wrapped line" {
  expect_annotated("# 2027-01-06\n> a week from\r\n> next\r\n> Tuesday [= Tue 2027-01-19]")
  expect_annotated(
    "# 2027-01-06\nAnn and Bob will send the draft of the contract by 15\nMarch [= Mon 2027-03-15]"
  )
}

test "a line that starts with an issue's number, or ends in \"due\", runs on as any other does" {
  expect_annotated("# 2027-01-06\n#123 ships a week from\nnext Tuesday [= Tue 2027-01-19]")
  expect_annotated("# 2027-01-06\nIt is {each("due", "needed by")}\n15/3 [= Mon 2027-03-15]")
}

test "a phrase doesn't run on into another item" {
  friday = "Friday [= Fri 2027-01-08]"
  week = "week [= Mon 2027-01-11 to Sun 2027-01-17]"
  expect_annotated("# 2027-01-06\nann: {friday}\nnext {week}: launch")
  expect_annotated(
    "# 2027-01-06\nAnn and Bob will send the draft of the contract by {friday}\nNext {week} we launch"
  )
  expect_annotated("# 2027-01-06\na week from\n\n{friday}\n- a week from\n- {friday}")
}

test "a numbered item isn't a day of the month above it, however long that line is" {
  expect_annotated("""
    # 2027-01-06
    1. Ann and Bob will send the draft of the contract in March [= Mon 2027-03-01 to Wed 2027-03-31]
    2. Sign it
    """)
}

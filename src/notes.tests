test "a scan counts each phrase from the note that it's in" {
  text = """
    No date yet.
    # 2027-01-06
    ## Launch on 15 March 2027
    ```
    # 2027-01-07
    ```
    today
      8 January 2027
    today
    # Sync, today
    - Date: 2027-01-09
    """
  expect scan(text, Conventions {}).findings.map(finding => finding.resolution.label())
    == ["Mon 2027-03-15", "Thu 2027-01-07", "Wed 2027-01-06", "Fri 2027-01-08", "Sat 2027-01-09"]
}

test "a scan says where each note starts" {
  text = """
    No date yet.
    # 2027-01-06
    ## Launch on 15 March 2027
    ```
    # 2027-01-07
    ```
      8 January 2027
    # Sync
    - Date: 2027-01-09
    """
  expect scan(text, Conventions {}).note_starts.map(start => "{text[start..].cut('\n').0}")
    == ["# 2027-01-06", "8 January 2027", "# Sync"]
}

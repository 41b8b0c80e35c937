# Notes

## Open questions about the spec
- **What is a commitment?** Words alone can't tell a promise from a remark, so the list has every
  date phrase, including those in the past. Leaving out a real promise would be worse.
- **What are "the user's conventions"?** They're options of the command. Where English speakers
  commonly disagree, the default allows both readings.
- **Where does a phrase with two readings go in the list?** At its earlier one, so that nobody is
  late because of the list.

## Rules that must always hold
1. Removing the added brackets gives me back my notes, byte for byte, whatever they hold.
2. A phrase is counted from the date of its own note, never from another note's or from the day on
   which I run the command.
3. The date in a bracket is what the documented phrase means, however the phrases are nested.
4. I see every reading that my conventions allow, and none that they rule out.
5. A weekday that contradicts its date is flagged, and so is a date that doesn't exist.
6. The list has every phrase once, in date order, and every doubtful one is marked.

# The rules of `due`

    datephrases due --on DATE [--until DATE] [--who NAME] [FILES...]

[README.md](README.md#see-whats-due) has an example. Dates are YYYY-MM-DD. The window runs from `--on`
to `--until`, both included, and `--until` defaults to seven days after `--on`.

## Tasks
A task's first line has any indentation, then `-`, `*`, `+` or a number and a full stop, a space, and
`[ ]` (open) or `[x]` or `[X]` (done). None begins in a code block. A task takes in the following lines
that are blank or indented further. A tab counts as four spaces. Tasks nest, and one inside a done task
is done. A phrase belongs to the innermost task in which it starts.

## Owners
A task's owners are the words on its first line that start with `@` after a space, less any
punctuation at their ends. A task with none takes those of the task it's in. `--who` can be repeated,
ignores case, and may have the `@`.

## Entries
Each phrase that `list` prints is an entry, and so is each task with no phrase of its own. Each goes by
the first rule that fits:

1. Its task is done: counted as "done".
2. `--who` is given, and it has no task with such an owner: counted as "not yours".
3. It has no date, or it's in a task and is a starting point or has a wrong weekday: under `Check:`.
4. It's in a task, and every reading ends before `--on`: under `Overdue:`.
5. It's in a task, and some reading does: under `Maybe overdue:`.
6. Some reading has a day in the window: under `Due:`. Days between two readings don't count.
7. Otherwise: counted as "on other days".

Each group is in `list`'s order, and tasks with no phrase come last. Empty groups are left out.

# Notes

## Open questions
- Is a change that was meant, such as `restock(stock)` followed by `print(stock)`, worth a report?
  The spec doesn't tell meant changes from accidents, so both are reported.
- Is `total += extra` "assigning a new value to a parameter's name"? Python changes a list in place
  there, and only rebinds a number. So it counts as a change for a list, a set or a dict, and not
  for a number or a string. Where the code doesn't show which it is, the report gives both answers.

## Rules that must always hold
1. If a function can change what I pass it, I'm told, even if it does so through an alias, a nested
   item or another function.
2. Assigning a new value to a parameter's name never counts as changing my data.
3. A shallow copy protects only the outer container.
4. A function that passes my input to unknown code is never declared harmless.
5. A copy of the depth that I'm told to make protects my data.
6. If a call alters my data and I use that data again, the call is reported, with the line that
   made the change.
7. My code is only read. It's never run or changed.

# Notes

## Open questions
- Is a change that was meant, such as `restock(stock)` followed by `print(stock)`, worth a report?
  The spec doesn't tell meant changes from accidents, so both are reported. That includes reading
  a named copy after the call, but not a copy that's made in the call's own arguments.
- Is `total += extra` "assigning a new value to a parameter's name"? Python changes a list in place
  there, and only rebinds a number. So it counts as a change for a list, a set or a dict, and not
  for a number or a string. Where the code doesn't show which it is, the report gives both answers.

## Rules that must always hold
1. If a function can change what I pass it, I'm told, even if it does so through an alias, a nested
   item or another function.
2. Assigning a new value to a parameter's name never counts as changing my data.
3. A shallow copy protects only the outer container.
4. A function that passes my input to unknown code is never declared harmless.
5. A copy of the depth that I'm told to make protects my data.
6. If a call alters my data and I use that data again, the call is reported, with the line that
   made the change.
7. My code is only read. It's never run or changed.

## Other rules
- "Used again" means that the altered part is read, returned, or passed on, whole or inside something
  else, later or in a loop's next round. Reading only another key or field doesn't count.
- A loop's items are taken to be different objects, so altering each in turn isn't reported.
- A direct change, such as `stops.append(x)`, is in the summary but isn't reported as a call.
- A method's `self` is an input like any other, except while `__init__` is building it.
- Changing a global without passing it isn't reported.
- `*args` and `**kwargs` are summarized by what happens to each argument in them.
- Functions with no parameters, and lambdas that change nothing, are left out of the summary.
- A part that's changed on several lines is shown with the first that was found.
- Data eight or more levels down is said to need a deep copy. So is data that's too tangled to follow
  in good time, and the report says so.
- A folder is searched for `.py` files, except in hidden folders and `site-packages`. A link that
  leads out of it counts as a file that can't be read.
- A file that can't be read or parsed is named on standard error, and the rest are still reported.
  That includes syntax that's nested over 60 levels deep, as a chain of 30 method calls is, since
  Stet takes no deeper tree from Python.

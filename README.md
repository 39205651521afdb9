# groups
A keyed collection of groups that are ordered by a summary of their members, such as threads by their newest message, with row numbers across the expanded view.

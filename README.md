# Regional content for export lots

A command that checks whether each factory lot has enough regional value for a trade preference, and
how little would make it fail.

# Bylaws with living references

A terminal editor for numbered clauses whose cross-references follow their targets, and which stops renumbering once the text has been adopted.

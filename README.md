# docchunks

Cuts a document tree into consecutive pieces under a size limit, and repeats the headings and table
headers that each piece needs.

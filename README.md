# findsum

Works out which checksum an undocumented device uses, from sample messages.

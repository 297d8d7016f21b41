# Notes

## Open questions about the spec
- **What is "well-supported"?** It's taken to mean seen at least three times in the variety, which
  leaves out most reading errors. An assembled genome has most strings once, so this is an option.
- **Is a "sample" a file or a variety?** It's taken to be all the files of one variety. Their counts
  are added up, and a marker needn't be in each of them.

## Rules that must always hold
1. A marker that I'm given is in my variety, and in no other sample, on either strand. One sighting
   in another sample is enough to rule it out.
2. No marker or count comes from a window with an unknown letter, or from one that runs from one
   record or file into the next.
3. I get the same report however little memory I allow, and however many passes that takes.
4. A marker's count is exact, and is at least the support that I asked for.
5. Every variety is in the report, and it's said to have no markers only if it has none.
6. If a file can't be read, is malformed or changes during the run, I get an error and no markers.

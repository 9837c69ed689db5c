# Notes

## Open questions about the spec

1. **What does the exact address of a file that the caller can't read answer?** "An exact address
   always wins" forbids redirecting it to a look-alike, and hiding the file perfectly would require
   just that. It gets the same 404 as an unknown address, with the same choices, but is never
   redirected. So someone who types a hidden file's whole address, when that's also a clear
   misspelling of a file that they can read, can notice that they were asked and not redirected.
   A *damaged* link is always answered as if the hidden files didn't exist, even withdrawn ones.
2. **What's a version number?** Any number in an address, folders included, since a year or a model
   number does as much harm when it's changed.
3. **Who may read a file?** The spec doesn't say. Each file is for the public, for customers or for
   staff, and an admin gives members their roles.

## Rules that must always hold

1. A link that's exactly right gets the file that it names, and never a guess.
2. A link that worked once keeps leading to the same file, however often that's renamed.
3. A guess never hands me another version than the one in my link.
4. I'm never shown, offered or sent to a file that I can't read.
5. A withdrawn file is reported as withdrawn. I never get it, or get sent to a look-alike instead.
6. Only writers change files, and only editors decide which corrections apply.

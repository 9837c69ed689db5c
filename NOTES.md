# Notes

## Rules that must always hold

1. A link that's exactly right gets the file that it names. No guess or pin overrides that.
2. A link that worked once keeps leading to the same file, however often that's renamed.
3. A guess never hands me another version than the one in my link.
4. I'm never shown, offered or sent to a file that I can't read.
5. A withdrawn file is reported as withdrawn. I never get it, or get sent to a look-alike instead. No
   pin takes me past it. Nor does a typo, if I may read the file and it has my link's file name and
   numbers.
6. Only writers change files, and only editors decide on corrections, pins and dismissals.
7. A name that a file only had while I couldn't read it is never shown to me, unless I sent that
   whole name myself.
8. If the revision letter in my link is mistyped or cut off, I am asked, and never redirected, unless
   a writer's rename or an editor's correction or pin leads there. This only covers a capital A to Z
   that makes a word by itself in the file's address. It misses a letter in lower case, in a run of
   capitals or in another alphabet, and one that only my link has.
9. If my link is pinned to a file that I may read, I'm never redirected to another file, unless the
   link is that other file's address, or another pin on it comes first. A doubled or leading slash,
   in my link or in the pin, never makes me miss the pin.
10. No dismissal, and no pin to a file that I can't read, changes what my link gets.
11. Dropping run-on text only rescues a link that would otherwise get 404. It never takes me past
    another file that I'd have been offered, or to a shorter address than a whole one that my link
    begins with and that I may read.

## Other rules

These add to the ones in SPEC.md and README.md.

Who may read what
- The exact address of a file that the caller can't read gets the same choices as an unknown address.
- Withdrawing a hidden file stops no redirect. So a customer who isn't signed in can be sent from a
  withdrawn file to its public look-alike.
- A private former name gives rise to no proposal. Another case or other separators don't count as
  sending the whole of it. With any text after it, the whole name stops run-on text from leading to a
  shorter address.
- A request that changes both address and audience gives the new audience only to the new address.

Addresses and files
- An address has up to 255 bytes, and case counts. It can't have a backslash, an ASCII control
  character, or a part that's empty, `.` or `..` (even before or after a `;`).
- An upload or a rename to another file's address gets 409, even if that's a former or withdrawn one.
- A withdrawn file keeps its content, which a writer can replace while it's withdrawn.
- Any writer may change any file. A file can have 1,000 addresses, and a writer 100,000 files or 100
  GiB.

Damage
- This damage is undone: up to four extra encodings, up to four layers of HTML's escapes, UTF-8 read
  as Windows-1252, half an escape, glued-on parameters or markup, wrong slashes and closing
  punctuation.
- HTML's escapes are `&amp;`, `&quot;`, `&apos;`, `&lt;`, `&gt;`, `&nbsp;`, and any decimal or
  hexadecimal one that ends with its semicolon and names a character, as `&#0;` doesn't. As in a
  browser, 128 to 159 are read as Windows-1252.
- The extension after a glued-on number may be of any alphabet. An ending in another alphabet than
  a to z doesn't count as the name's end before it, so `рис.один#v=2.док` keeps its version.
- A link that the router can't read, such as /FILES/a%2Fb, first gets a 302 to a form that it can. If
  that spells an address, it counts as exact. It keeps a final slash, which a pin may have, unless it
  has to be encoded once more.
- An address may only look damaged, as `quick%20start.pdf` does. So a link is read with the least
  repair that makes it an address, or else the most that leaves it spelled like one. A typo or a
  correction is only looked for in that reading.
- A link with over 1,024 bytes once it's repaired isn't searched for.

Guessing
- From strongest to weakest, a link matches an address: once it's repaired; but for case, accents and
  separators; by a correction; but for look-alikes (0 o, 1 l i, rn m); as its start; but for one typo,
  or two, all in the folders or all in the file name; or by its file name alone.
- The first four can be clear. So can a start that has half of the file name, and one typo in a word
  of five Latin letters or more, if that keeps its last letter and the words are divided as in the
  address.
- A case is doubtful if another file matches as strongly, or if the link may have been cut off inside
  another file's number. So it is if a withdrawn file matches any reading of the link by more than its
  file name. One typo is also doubtful if anything else matches, except a live file of the same name
  when the typo is in a folder.
- Of the files that only have the link's name and numbers, those that share the most final folders
  match. Where one typo would then be clear, even to a withdrawn file, the withdrawn ones in every
  folder match too.
- A withdrawn file that may have been meant is a choice like any other, and is marked as withdrawn.
  So it's left out if ten are likelier, or if its numbers differ, which counts the 20 in `a%20b.pdf`.

Versions and revisions
- Every number in an address is a version, even a year, a model number or one in a folder. 2.1, 2.10,
  21 and 2b are all different numbers. A choice may spell one another way (2024 for 2O24, or 1.2 for
  1-2), but is then never redirected to.
- A guess at a former address leads to the current one, unless the file's numbers have changed since.
- A Roman numeral stops a redirect, but not a choice. A cut isn't clear if it falls inside a run of i,
  v and x. Nor is a typo in such a run, if that ends its word, or the name has ii or a numeral in
  capitals. So MarkII.pdf is offered MarkIII.pdf.
- In finding a revision letter, capitals also begin words. So the B of B2 is one, but nothing in USB,
  Guide or PDFGuide is. Losing one doesn't matter if another of the file's addresses matches more
  strongly.
- A letter that's added to a revision letter changes it, as in RevAB for RevB, unless it only doubles
  a neighbor, as in RevvB.
- A label counts even if separators follow the link's number. It's looked for in the address that
  matched, and in the file's current one if the link is its start too.

Run-on text
- It's looked for in every reading of the link, however long that is. The address in front of it
  isn't repaired again, so `setup.pdf! Thanks` isn't rescued.
- An extension's letter may be of any alphabet, and so may the one after a dot in the text. A
  repeated extension has the same case, and ends the link.
- The longest address is the one with the most bytes, in any reading. If it's refused, no shorter one
  is tried. A longer one stops the rescue even if it's the same file's, or has no extension.
- The text is judged with its damage undone, so a glued-on `&from=example.com` is no part of it. Nor
  does a number count if it's in the repeated extension, as in `a.mp3.mp3`.
- A longer address that the link resembles stops the rescue, even one of the same file, if its further
  part has a revision letter or a Roman numeral in capitals.
- A withdrawn file stops a redirect if it matches the whole link by more than its file name, or if
  the link is spelled like it with less of the text dropped. So does one that fits another reading of
  the link, unless the longest address begins with it. One that only resembles that address doesn't.
- A pin on the whole link comes first, even if the link begins with a withdrawn file's address.

Corrections and proposals
- A correction replaces whole leading folders, however they're spelled, and either side may be empty.
  It can't change a number, and isn't applied to another's result. There can be 1,000.
- If two corrections lead a link to different files, the visitor is asked. So they are if one leads
  it to the start of a withdrawn file's address.
- A proposal has to rescue two requests or more. Its count is for adding it alone, of the failed
  requests that would still fail today, each with its own caller's audience. So it leaves out those
  that a pin answers, even with a 410.
- Proposals are drawn from the files whose addresses end most like the failed links, and only the 100
  likeliest are counted in full.

Pins
- A pin follows its file even through a rename to another version. Pins are never offered as choices.
- A pin is listed as the editor spelled it. A final slash isn't an extra one, so `box/` and `box` are
  two links.
- Stored pins on several spellings of one link are all listed. If the one that comes first is deleted,
  the next takes over.
- Between pins and addresses that the caller may read, the least repair wins, and an address wins a
  tie. Of two readings, the less repaired is the one that can be repaired into the other, or else
  the longer.
- A pin reserves nothing. If an upload or a rename takes its link, it stays in the list of pins.
- A withdrawn file only stops a pin if the caller may read it, and it matches the link that they sent
  by more than its file name. The link is then answered as if that pin didn't exist.
- Whether a pin needs `other_version` goes by the link as the search would read it for the editor. So
  the 20 in `a%20b.pd` is only a number if an address is spelled like that.
- An `address` that no file could have is malformed, and gets 400.

Failed links and dismissals
- Only requests that got 404 count as failed, and only if the link has at most 1,024 bytes. A link is
  forgotten 30 days after its last request, or rarest first once there are 10,000, even if it's
  dismissed. The 1,000 that were asked for last are spared.
- Counts are saved each second, so a crash loses the latest.
- The list goes by what each link gets for its own audience. So it includes the exact address of a
  file which that audience can't read.
- A dismissed link is exactly that text, for every audience. It has at most 1,024 bytes, and may be
  empty, since a request for /files/ is listed so.
- A dismissed correction covers every spelling of its folders, and needn't have been proposed.
- What's dismissed takes none of the 200 places in the list, the 20 among the proposals or the 100
  among the corrections that are tried.
- A pin or a dismissal past the limit on their number gets 409.

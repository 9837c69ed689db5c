# Notes

## Open questions about the spec

- Should a stored pin to a hidden file block a later one on another spelling of its link? The ticket on
  slashes says that the plain spelling's pin wins, or else the oldest, but rule 11 outranks it. So
  only the pins to files that the caller may read compete.
- Does `setup.pd` end with a whole extension? By the letter of the ticket on signatures it does, but
  earlier tickets have such links redirected, and that one accepts no such loss. So it's still
  redirected to `setup.pdf`, and so is `report.doc` to `report.docx`.

## Rules that must always hold

1. A link that's exactly right gets the file that it names, and never a guess.
2. A link that worked once keeps leading to the same file, however often that's renamed.
3. A guess never hands me another version than the one in my link.
4. I'm never shown, offered or sent to a file that I can't read.
5. A withdrawn file is reported as withdrawn. I never get it, or get sent to a look-alike instead.
6. Only writers change files, and only editors decide on corrections, pins and dismissals.
7. A name that a file only had while I couldn't read it is never shown to me, unless I sent that
   whole name myself.
8. If the revision letter in my link is mistyped or cut off, I am asked, and never redirected,
   unless an editor has pinned that link.
9. If my link is pinned to a file that I may read, I'm never redirected to another file, unless the
   link is that other file's address, or another pin on it comes first.
10. A pin never overrides an exact address, or takes me past a withdrawn file.
11. No dismissal, and no pin to a file that I can't read, changes what my link gets.
12. If my link gets a file, a redirect or a withdrawal notice without the rule for run-on text, it
    gets the same with it.
13. Run-on text never takes me past another file that I'd be offered without that rule.
14. If my link begins with a whole address that I may read, dropping run-on text never takes me to a
    shorter one.
15. A typo never redirects me past a withdrawn file that I may read, and that has my link's file name
    and numbers.
16. A doubled or leading slash, in my link or in the pin, never makes me miss that pin.

## Other rules

Who may read what
- Each file is for the public, for customers or for staff, and an admin gives members their roles.
- The exact address of a file that the caller can't read gets the same 404 as an unknown address,
  with the same choices, but is never redirected. So if it's also pinned to a file that they can
  read, or is a clear misspelling of one, they can notice that they were asked.
- A damaged link is answered as if hidden files and private former names didn't exist, even those of
  withdrawn files. So a customer who isn't signed in can be sent from a withdrawn file to its public
  look-alike.
- A former address is searched only for callers who may read its file now, and who could also have
  read it at some time while that was its current address. For anyone else it gives no redirect,
  choice, withdrawal notice, doubt or proposal.
- The exception is a link that's the whole former address, exactly or at any step of its repair,
  with or without run-on text. Another case or other separators aren't enough. With any text after
  it, the whole former address also stops run-on text from leading to a shorter one.
- A request that changes both address and audience gives the new audience only to the new address.
- An address that was stored before audiences were remembered counts as having had the one that its
  file had at the upgrade.

Addresses and files
- An address has up to 255 bytes, and case counts. It can't have a backslash, an ASCII control
  character, or a part that's empty, `.` or `..` (even before or after a `;`).
- An address is never given to another file, even after a rename or a withdrawal (409).
- Nothing is deleted. A withdrawn file keeps its content, which a writer can replace while it's
  withdrawn.
- Any writer may change any file. A file can have 1,000 addresses, and a writer 100,000 files or 100
  GiB.

Guessing
- This damage is undone: up to four extra encodings, up to four layers of HTML's escapes, UTF-8 read
  as Windows-1252, half an escape, glued-on parameters or markup, wrong slashes and closing
  punctuation.
- HTML's escapes are `&amp;`, `&quot;`, `&apos;`, `&lt;`, `&gt;`, `&nbsp;`, and any decimal or
  hexadecimal one that ends with its semicolon. One that names no character, such as `&#0;`, stays as
  it is. As in a browser, 128 to 159 are read as Windows-1252.
- The extension after a glued-on number may be of any alphabet. An ending in another alphabet than
  a to z doesn't count as the name's end before it, so `рис.один#v=2.док` keeps its version.
- A link that the router can't read, such as /FILES/a%2Fb, first gets a 302 to a form that it can. If
  that spells an address, it counts as exact. It keeps a final slash, which a pin may have, unless it
  has to be encoded once more.
- From strongest to weakest, a link matches an address: once it's repaired; but for case, accents and
  separators; by a correction; but for look-alikes (0 o, 1 l i, rn m); as its start; but for one typo,
  or two, all in the folders or all in the file name; or by its file name alone.
- The first four can be clear. So can a start that has half of the file name and doesn't end with a
  whole extension, and one typo in a word of five Latin letters or more, if that keeps its last
  letter and the words are divided as in the address.
- A cut isn't clear if it falls inside a run of i, v and x, which may be a Roman numeral. Nor is a
  typo in such a run, if that ends its word, or the name has ii or a numeral in capitals. So
  MarkII.pdf is offered MarkIII.pdf, and is never redirected there.
- A revision letter is a capital A to Z in an address that makes a word by itself, when capitals also
  begin words: the B in RevBGuide, revB, rev-B and B2, but nothing in USB, Guide or PDFGuide. If a
  typo, a look-alike or a cut has changed or lost one, that file is only offered, unless another of
  its addresses matches more strongly. Case, separators and damage elsewhere leave a link clear.
- A letter that's added to a revision letter changes it, as in RevAB for RevB, unless it only doubles
  a neighbor, as in RevvB.
- If a link is cut off right after a number, separators aside, and the address has more letters before
  its next dot, that file is only offered. That goes for the address that matched, and for the file's
  current one if the link is its start too.
- A case is doubtful if another file matches as strongly, if the link may have been cut off inside
  another file's number, or if a withdrawn file matches by more than its file name. One typo is also
  doubtful if anything else matches, except a live file of the same name when the typo is in a folder.
- Of the files that only have the link's name and numbers, those that share the most final folders
  match. Where one typo would then be clear, even to a withdrawn file, the withdrawn ones in every
  folder match too.
- An address may only look damaged, as `quick%20start.pdf` does. So a link is read with the least
  repair that makes it an address, or else the most that leaves it spelled like one. A typo or a
  correction is only looked for in that reading. A withdrawn file also makes a case doubtful if it
  matches the link as it was sent, or with only some of its damage undone.
- Every number in an address is a version, even a year, a model number or one in a folder. A Roman
  numeral stops a redirect, but not a choice.
- 2.1, 2.10, 21 and 2b are all different numbers. A choice has the link's numbers, except that it may
  have more after the place where the link was cut off, or spell one another way (2024 for 2O24, or
  1.2 for 1-2). Those are never redirected to.
- A withdrawn file that may have been meant is a choice like any other, and is marked as withdrawn.
  So it's left out if ten are likelier, or if its numbers differ, which counts the 20 in `a%20b.pdf`.
- If a link resembles a former address, and the file's numbers have changed since, a guess leads to
  the former address, and the writer's rename leads on from there.
- A link with over 1,024 bytes once it's repaired isn't searched for.

Run-on text
- It's looked for in the link as it was sent and at each step of its repair, however long that is.
  The address in front of it isn't repaired again, so `setup.pdf! Thanks` isn't rescued.
- An extension's letter may be of any alphabet, and so may the one after a dot in the text. A
  repeated extension has the same case, and ends the link.
- The longest address is the one with the most bytes, in any reading. If it's refused, no shorter one
  is tried. A longer one stops the rescue even if it's the same file's, or has no extension.
- The text is judged with its damage undone, so a glued-on `&from=example.com` is no part of it.
- A number in the text stops the rescue, unless it's in the repeated extension, as in `a.mp3.mp3`.
- So does a longer address that the link resembles, even one of the same file, if its further part has
  a revision letter or a Roman numeral in capitals.
- A withdrawn file stops a redirect if it matches the whole link by more than its file name, or if
  the link is spelled like it with less of the text dropped. So does one that fits another reading of
  the link, unless the longest address begins with it. One that only resembles that address doesn't.
- A pin on the whole link comes first, even if the link begins with a withdrawn file's address.

Corrections
- A correction replaces whole leading folders, however they're spelled, and either side may be empty.
  It can't change a number, and isn't applied to another's result. There can be 1,000.
- If two corrections lead a link to different files, the visitor is asked. So they are if one leads
  it to the start of a withdrawn file's address.
- Only requests that got 404 count as failed, and only if the link has at most 1,024 bytes. A link is
  forgotten 30 days after its last request, or rarest first once there are 10,000. The 1,000 that
  were asked for last are spared.
- Counts are saved each second, so a crash loses the latest.
- A proposal has to rescue two requests or more. Its count is for adding it alone, of the failed
  requests that would still fail today, each with its own caller's audience. So it leaves out those
  that a pin answers, even with a 410.
- Proposals are drawn from the files whose addresses end most like the failed links, and only the 100
  likeliest are counted in full.

Pins
- A pin belongs to a file and not to an address. It follows every rename, even to another version.
- A link reaches a pin if it's the pinned link, as it was sent or at any step of its repair. Pins
  aren't searched or offered.
- A pin is listed as the editor spelled it. A final slash isn't an extra one, so `box/` and `box` are
  two links.
- An earlier release may have stored pins on several spellings of one link. They all stay in the
  list, and if the one that comes first is deleted, the next takes over.
- Between pins and addresses that the caller may read, the least repair wins, and an address wins a
  tie. Of two readings, the less repaired is the one that can be repaired into the other, or else
  the longer.
- A pin reserves nothing. If an upload or a rename takes its link, it stays in the list of pins.
- A pin is ignored for a caller while another file, which is withdrawn and which they may read,
  matches the link that they sent by more than its file name. The link is then answered as if that
  pin didn't exist.
- Whether a pin needs `other_version` goes by the link as the search would read it for the editor. So
  the 20 in `a%20b.pd` is only a number if an address is spelled like that.
- An `address` that no file could have is malformed, and gets 400.

Dismissals and the list of failed links
- A dismissed link is exactly that text, for every audience. It has at most 1,024 bytes, and may be
  empty, since a request for /files/ is listed so.
- Its requests are counted and forgotten like any other link's, within the same 10,000.
- A dismissed correction covers every spelling of its folders. It needn't have been proposed, and can
  still be posted.
- What's dismissed takes none of the 200 places in the list, the 20 among the proposals or the 100
  among the corrections that are tried.
- The list only has links that would get 404 today, each for its own audience. That includes the
  exact address of a file which that audience can't read.
- There can be 10,000 pins and 10,000 dismissals. One more gets 409.

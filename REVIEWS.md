# Reviews

Bugs 3 and 7 are open. The others have been fixed, and run-on text that looks like the rest of a file
name is no longer dropped.

## 2027-01-09, at 8aa0fb2

I tried these on the built server:

- Run-on text against withdrawn and hidden files, pins, corrections, versions and revisions.
- About 37,000 damaged links to drawn Unicode names, against stores with and without hidden files,
  and pins on the links that failed.
- 351 proposals, each posted to compare its count with what it really rescued.
- Every role, stale sessions, a cross-site upload, repeated and racing writes, an upload cut short,
  ranges on a withdrawn file, a restart, `kill -9`, and an upgrade from 0c5b93a's data.
- A file with 1,000 addresses, and links crafted to be slow.

Nothing was lost, and no hidden file was sent or named. I found three bugs, worst first. Each case
starts with an empty store, its files are public, and its links follow `/files/`, percent-encoded.

### 1. A withdrawn file's whole address is redirected to another file

Upload `node.js` and `node.js guide.pdf`, and withdraw the second. Ask for
`node.js guide.pdf. Thanks`.

- **Right:** no redirect. Without `node.js` the link gets 404, and `node.js guide.pdf.` gets 410.
  SPEC.md and rule 5 say that a withdrawn file is never redirected to a look-alike. NOTES.md says
  that it stops a redirect "if the link is spelled like it with less of the text dropped". README.md
  only excepts a mistyped address, and this one is exact.
- **Seen:** 302 to `node.js`, which is then downloaded. So it is when `node.js guide.pdf` is followed
  by `thanks`, `.I hope`, `(see)`, `/download`, `.pdf for details`, or a no-break space and words.

### 2. A repair drops a version from the file name

Upload `fw-1.0b.zip`, and ask for `fw-1.0b#rev=2.zip`. In another store, upload `firmware#rev=3.7z`,
and ask for `firmware#rev=2.7z`.

- **Right:** 404 with no choices for both, as `firmware#rev=2.zip` gets with `firmware.zip` or with
  `firmware#rev=3.zip`. Rule 3 says that a guess never hands over another version. NOTES.md says that
  what looks glued on "is kept if it has a number and then the name's extension", and that a choice
  has the link's numbers.
- **Seen:** the first gets 302 to `fw-1.0b.zip`. The second is offered `firmware#rev=3.7z`.

### 3. Twenty files of another version hide the only right choice

Upload `forms/form-1040.pdf`, and `forms/form-1040a-XX.pdf` for 20 languages (ar, bg, cs and so on).
Ask for `forms/form-1040`.

- **Right:** 404 with `forms/form-1040.pdf` as its choice, as it gets with 19 languages, or with 21
  of `form-10401-XX.pdf`. By NOTES.md, 1040a is another number, and README.md says that a crowd of
  other versions hides no choice.
- **Seen:** 404 with no choices.

### For the owner to decide

These follow the written rules, or are gaps that README.md or NOTES.md names. I saw each, and each
could hurt a user.

- **Should run-on text be dropped when it looks like the rest of a file name?** With `node.js` and a
  withdrawn `node.js guide.pdf`, the link `node.js giude.pdf for details` downloads `node.js`. So does
  `node.js guide RevA.pdf for details` where there's a RevB. With a live guide and a withdrawn
  `node.js`, `node.js guide.pdf. Thanks` gets the 410 of `node.js`.
- **Should a revision in run-on text stop the rescue, as a number does?** `setup.pdf, Rev B` and
  `setup.pdf, Mark II` are redirected to `setup.pdf`.
- **Should a pin be allowed on a withdrawn address with run-on text?** `recall.pdf for details` gets
  410, yet `POST /pins` takes it with no `matches_withdrawn`, and it then downloads the other file.
- **May a stranger confirm a hidden name?** With a public `node.js`, the link `node.js other.pdf` gets
  302, and a staff file's `node.js exploit.pdf` gets 404. NOTES.md names this only for pins and
  misspellings. A customer who's signed out and adds a full stop to such an address gets `node.js`.
- **Should names from before the upgrade stay private?** A staff file `secret/falcon-plan.pdf` that
  was renamed and published under 0c5b93a is found by a stranger's `secret/falcon-pl` afterward.
- **Are these redirects to another revision acceptable?** README.md names `pumprevaguide.pdf` to
  `pumprevbguide.pdf`, `ValveRevAGuide.pdf` to `ValveRevGuide.pdf`, and `tool-4.0` to
  `tool-4.0.beta.zip`. It doesn't name `pump-manual-Mark` to `pump-manual-Mark-II.pdf` (with a 2 it's
  only offered), `bowl-XL.pdf` to `bowl-XI.pdf`, or `chapters-I-V.pdf` to `chapters-IV.pdf`.

I didn't count one thing that only a writer who meant harm could set up. After 999 renames of one
file, to addresses that all begin with 82 of U+FDFA, a link of just those 82 gets 500 after 0.26 s.
With 120 of `é` it's answered in 20 ms.

## 2027-01-09, at c6f5397

I looked where the review above didn't, and its three bugs are still open. On the built server I tried:

- Pins and links that the router can't read, about 4,900 odd addresses fetched exactly and listed by
  pages, and 12,000 raw paths for redirect loops.
- Two kinds of damage in one link, extensions that begin with a digit, signs, other scripts, and files
  of one name at different depths.
- An upload during which its writer is demoted or logs out, or its file is renamed and withdrawn. Odd
  media types, partial uploads, a reused idempotency key, and the same content twice.
- Resumed downloads, content that's replaced while it's sent, and stored content that's cut short,
  altered or missing. A second server on the same data, and data reached through a link.
- 1,000 corrections from one folder, where 9,000 failed links made the proposals take 30 s, and
  10,000 failed links with 25 namesakes each.

Nothing was lost, no damaged content was sent as whole, and no hidden file was sent or named. I found
four more bugs, worst first. Each case starts with an empty store, and its files are public. Links
follow `/files/`, exactly as they're written here.

### 4. A pinned link with a doubled slash is redirected to another file

Upload `guides/setup.pdf` and `guides/printers.pdf`. Pin `guides//Setup.pdf` to the second, which gets
201. Ask for `guides//Setup.pdf`.

- **Right:** it leads to `guides/printers.pdf`, as a pin on `guides/Setup.pdf/` does. Rule 9 says that
  a pinned link is never redirected to another file, and this one is no address, even with one slash.
- **Seen:** 302 to `guides/Setup.pdf`, then 302 to `guides/setup.pdf`, which is downloaded. So it is
  if the pinned file is withdrawn, where the answer should be its 410. Pins on `box//start-here` and
  `/box/start` also get 201, and their links still end in 404.

### 5. A typo is redirected past a withdrawn file of the same name

Upload `printer/manual.pdf` and `painter/en/manual.pdf`, and withdraw the first. Ask for
`printer/en/manual.pdf`.

- **Right:** 404 with both as choices. NOTES.md says that one typo is "doubtful if anything else
  matches, except a live file of the same name". The withdrawn file does match, since it's offered
  when it's alone. With `printer/old/manual.pdf` withdrawn and `painter/manual.pdf` live, the link
  `printer/manual.pdf` does get both.
- **Seen:** 302 to `painter/en/manual.pdf`, which is downloaded.

### 6. A link to a numbered `.7z` archive downloads its signature

Upload `firmware-2.7z.sig`, and ask for `firmware-2.7z`.

- **Right:** 404 with that one choice, as `firmware-2.zip` and `driver.7z` get with their signatures.
  NOTES.md says that a start is only clear if it "doesn't end with a whole extension".
- **Seen:** 302 to `firmware-2.7z.sig`. Likewise `kit-1.0.7z` gets `kit-1.0.7z.asc`, and
  `part-v1.3mf` gets `part-v1.3mf.txt`.

### 7. A link that's cut inside an escape finds nothing if an ellipsis follows

Upload `guides/Quick Start Guide.pdf`, and ask for `guides/Quick%20Start%2...`, as a message that
shortens links would leave it.

- **Right:** it leads to the file, as `guides/Quick%20Start%2` and `guides/Quick%20Start%20...` do.
  NOTES.md says that half an escape and closing punctuation are both undone.
- **Seen:** 404 with no choices, after the 302 to a readable form. So it is with `.`, `).` or `…`
  after the `%2`, and a withdrawn file isn't reported. Another pair fails too: with `café.pdf`, the
  link `cafÃ©.pdf”` (percent-encoded) gets no choices, though either damage alone is rescued.

### More for the owner to decide

These look deliberate, or are gaps that README.md or NOTES.md names. I saw each.

- **Should a file that shares more final folders push out the other files of that name?** With
  `printers/manual.pdf`, the link `printers/en/manual.pdf` is offered it, and `printers/en/` to
  `printers/` is proposed. Upload `scanners/en/manual.pdf`, and that's the only choice, even if it's
  withdrawn. While it's live, the only proposal is `printers/` to `scanners/`. NOTES.md says this of
  proposals, but not of choices.
- **Should a correction to another revision be proposed with no warning?** `pump/rev-A/` to
  `pump/rev-B/` is proposed and accepted, and so is `pump/Mark-II/` to `pump/Mark-III/`. Their links
  are then redirected. Rule 8 only excepts pins, while README.md excepts corrections too.
- **Is a sign or a leading point part of a number?** `lens+2.0.pdf` is redirected to `lens-2.0.pdf`,
  `schedule-UTC+5.pdf` to `schedule-UTC-5.pdf`, `drill-.5mm.pdf` to `drill-5mm.pdf`, and `galaxy-s21`
  to `galaxy-s21+.pdf`.
- **Should these still download another version?** `kit.zip&v=3` gets `kit.zip`. After `setup-v1.pdf`
  is renamed `setup-v2.pdf`, the guess for `Setup_v1.pdf` ends at the second.
- **Should a customer who's signed out be sent from a withdrawn file to its look-alike?** With a
  withdrawn `Firmware.zip` for customers and a public `firmware.zip`, the link `Firmware.zip.`
  downloads the public one.
- **May a stranger erase the failed links?** Asking for 10,000 junk links three times each took 12 s.
  It pushed out a link with two requests, and its proposal. Only the proxy's rate limit slows that.

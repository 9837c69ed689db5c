# Reviews

## 2027-01-09, at 8aa0fb2

I tried these on the built server:

- Run-on text against withdrawn and hidden files, pins, corrections, versions and revisions.
- About 37,000 damaged links to drawn Unicode names, against stores with and without hidden files,
  and pins on the links that failed.
- 351 proposals, each posted to compare its count with what it really rescued.
- Every role, stale sessions, a cross-site upload, repeated and racing writes, an upload cut short,
  ranges on a withdrawn file, a restart, `kill -9`, and an upgrade from 0c5b93a's data.
- A file with 1,000 addresses, and links crafted to be slow.

Nothing was lost, and no hidden file was sent or named. I found three bugs, worst first. Each case
starts with an empty store, its files are public, and its links follow `/files/`, percent-encoded.

### 1. A withdrawn file's whole address is redirected to another file

Upload `node.js` and `node.js guide.pdf`, and withdraw the second. Ask for
`node.js guide.pdf. Thanks`.

- **Right:** no redirect. Without `node.js` the link gets 404, and `node.js guide.pdf.` gets 410.
  SPEC.md and rule 5 say that a withdrawn file is never redirected to a look-alike. NOTES.md says
  that it stops a redirect "if the link is spelled like it with less of the text dropped". README.md
  only excepts a mistyped address, and this one is exact.
- **Seen:** 302 to `node.js`, which is then downloaded. So it is when `node.js guide.pdf` is followed
  by `thanks`, `.I hope`, `(see)`, `/download`, `.pdf for details`, or a no-break space and words.

### 2. A repair drops a version from the file name

Upload `fw-1.0b.zip`, and ask for `fw-1.0b#rev=2.zip`. In another store, upload `firmware#rev=3.7z`,
and ask for `firmware#rev=2.7z`.

- **Right:** 404 with no choices for both, as `firmware#rev=2.zip` gets with `firmware.zip` or with
  `firmware#rev=3.zip`. Rule 3 says that a guess never hands over another version. NOTES.md says that
  what looks glued on "is kept if it has a number and then the name's extension", and that a choice
  has the link's numbers.
- **Seen:** the first gets 302 to `fw-1.0b.zip`. The second is offered `firmware#rev=3.7z`.

### 3. Twenty files of another version hide the only right choice

Upload `forms/form-1040.pdf`, and `forms/form-1040a-XX.pdf` for 20 languages (ar, bg, cs and so on).
Ask for `forms/form-1040`.

- **Right:** 404 with `forms/form-1040.pdf` as its choice, as it gets with 19 languages, or with 21
  of `form-10401-XX.pdf`. By NOTES.md, 1040a is another number, and README.md says that a crowd of
  other versions hides no choice.
- **Seen:** 404 with no choices.

### For the owner to decide

These follow the written rules, or are gaps that README.md or NOTES.md names. I saw each, and each
could hurt a user.

- **Should run-on text be dropped when it looks like the rest of a file name?** With `node.js` and a
  withdrawn `node.js guide.pdf`, the link `node.js giude.pdf for details` downloads `node.js`. So does
  `node.js guide RevA.pdf for details` where there's a RevB. With a live guide and a withdrawn
  `node.js`, `node.js guide.pdf. Thanks` gets the 410 of `node.js`.
- **Should a revision in run-on text stop the rescue, as a number does?** `setup.pdf, Rev B` and
  `setup.pdf, Mark II` are redirected to `setup.pdf`.
- **Should a pin be allowed on a withdrawn address with run-on text?** `recall.pdf for details` gets
  410, yet `POST /pins` takes it with no `matches_withdrawn`, and it then downloads the other file.
- **May a stranger confirm a hidden name?** With a public `node.js`, the link `node.js other.pdf` gets
  302, and a staff file's `node.js exploit.pdf` gets 404. NOTES.md names this only for pins and
  misspellings. A customer who's signed out and adds a full stop to such an address gets `node.js`.
- **Should names from before the upgrade stay private?** A staff file `secret/falcon-plan.pdf` that
  was renamed and published under 0c5b93a is found by a stranger's `secret/falcon-pl` afterward.
- **Are these redirects to another revision acceptable?** README.md names `pumprevaguide.pdf` to
  `pumprevbguide.pdf`, `ValveRevAGuide.pdf` to `ValveRevGuide.pdf`, and `tool-4.0` to
  `tool-4.0.beta.zip`. It doesn't name `pump-manual-Mark` to `pump-manual-Mark-II.pdf` (with a 2 it's
  only offered), `bowl-XL.pdf` to `bowl-XI.pdf`, or `chapters-I-V.pdf` to `chapters-IV.pdf`.

I didn't count one thing that only a writer who meant harm could set up. After 999 renames of one
file, to addresses that all begin with 82 of U+FDFA, a link of just those 82 gets 500 after 0.26 s.
With 120 of `é` it's answered in 20 ms.

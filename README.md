# Link rescue

This is an HTTP service that stores a help center's downloads, and works out which file a broken
link meant. Links get cut off in messages, encoded twice and retyped from printouts. If such a link
clearly meant one file, the visitor is redirected there. If that's in doubt, they're offered
choices, and if the file has been withdrawn, they're told why.

Writers upload and rename the files, and every former address keeps working. Editors see which links
still fail. They can correct a folder that has moved, pin a link to a file, or dismiss it.

## Trying it

Build the server, and start it with a name and a password for its first admin.

    stet build
    ADMIN_NAME=admin ADMIN_PASSWORD='a long password' tmp/main

Once it says that it's ready, log in from a second terminal and upload a file.

    S=http://127.0.0.1:8080
    curl -c /tmp/cookies $S/login --json '{"name": "admin", "password": "a long password"}'
    curl -b /tmp/cookies "$S/attachments?address=guides/quick%20start-v2.txt&audience=public" \
      -H 'content-type: text/plain' --data-binary 'Plug it in.'

These links were encoded twice, retyped, and run into the next word. Each prints `Plug it in.`

    curl -L "$S/files/guides/quick%2520start-v2.txt"
    curl -L "$S/files/Guides/Quick_Satrt-v2.txt)."
    curl -L "$S/files/guides/quick%20start-v2.txtOk"

These two get 404. The first was cut off before its version, so the file is only offered as a
choice. The second asks for another version, so it gets no choices.

    curl "$S/files/guides/quick%20st"
    curl "$S/files/guides/quick%20start-v3.txt"

A mistake that recurs becomes a proposal. Here the service proposes to correct `manuals/` to
`guides/`, which would rescue two requests. Once that's accepted, the link prints `Plug it in.`

    for i in 1 2; do curl "$S/files/manuals/quick%20start-v2.txt"; done; sleep 2
    curl -b /tmp/cookies $S/proposals
    curl -b /tmp/cookies $S/corrections --json '{"from": "manuals/", "to": "guides/"}'
    curl -L "$S/files/manuals/quick%20start-v2.txt"

## What's proved, and what's only tested

The compiler proves these rules for every link and every set of files. Some have narrow exceptions,
which [The proofs in detail](#the-proofs-in-detail) gives.

- An exact address, current or former, is never guessed at. It leads to its own file or to none.
- Nobody is sent, offered or told of a file that they may not read.
- A withdrawn file is never sent. No guess or pin redirects past one that the caller may read, if the
  link is spelled like it.
- A guessed redirect has the same numbers as the repaired link.
- A guess is only acted on if no other file that was found fits as well.
- A pinned link leads to its file for those who may read that, unless the link is an address or is
  close to a withdrawn file.
- No file or address is ever removed, and no address is given to another file.

Those rules rest on jobs that are only tested. These include undoing a link's damage, reading the
numbers in a name, telling what's spelled alike, and finding typos and rivals. That hidden files
make no difference to any answer is proved, except for its step through the indexes, which is
tested.

The proposals, the list of failed links, who may use each route, and what survives a crash are only
tested too. `stet prove --thorough` checks the proofs, and `stet test --thorough --scripts` runs the
tests.

## Known limits

- Twenty files such as `form-1040a-de.pdf` hide the choice `form-1040.pdf` from the link `form-1040`.
- A link gets no choices if it has half an escape and then punctuation, as in `Quick%20Start%2...`,
  or misread UTF-8 and then a curly quote.
- An address that has an escape in it, such as `quick%20start.pdf`, isn't found if it's pasted
  without being encoded.
- A file that shares more final folders with a link pushes its live namesakes out of the choices and
  the proposals. So `scanners/en/manual.pdf` hides `printers/manual.pdf` from the link
  `printers/en/manual.pdf`.
- A sign or a leading point is a separator, so `lens+2.0.pdf` is redirected to `lens-2.0.pdf`.
- A revision in run-on text, as in `setup.pdf, Rev B`, doesn't stop the rescue.
- A stranger can flush the failed links with junk, and only the proxy's rate limit slows that.

The rest of this page has the fine rules, each with its own limits. NOTES.md has the finest.

## Running it in public

The server listens on `HOST` and `PORT` (127.0.0.1:8080), and keeps its data in `DATA` (data/).
Sessions are cookies, so put it behind a TLS proxy, and set `STET_BEHIND_PROXY=https` and `HOSTS`.

**Set a rate limit on /files/ at the proxy.** The service has none, since one office may share an
address. Anyone can send a crafted link that costs about 30 ms of CPU, and 10,000 of them make the
proposals take 4 minutes. The list of failed links searches again too, until it has 200.

An earlier release's data is upgraded as it's read. Take a backup first, since that release won't
start on it afterward.

## Working through the failed links

`GET /misses` lists what would still fail today. Pin a link that means one file, post a correction
for a folder that has moved, and dismiss the rest. This goes on from the commands in
[Trying it](#trying-it).

    curl "$S/files/box/start-here"; curl "$S/files/wp-login.php"
    for i in 1 2; do curl "$S/files/backup/quick%20start-v2.txt"; done; sleep 2
    curl -b /tmp/cookies $S/misses      # five links, each with the choices that its visitors get

    # The box is printed with no version, so the editor has to vouch for this one.
    curl -b /tmp/cookies $S/pins --json \
      '{"link": "box/start-here", "address": "guides/quick start-v2.txt", "other_version": true}'
    curl -b /tmp/cookies $S/pins --json \
      '{"link": "guides/quick st", "address": "guides/quick start-v2.txt", "other_version": true}'
    curl -L "$S/files/box/start-here)." # Plug it in.

    curl -b /tmp/cookies $S/proposals   # backup/ to guides/, but that was a scanner
    curl -b /tmp/cookies $S/dismissals --json '{"from": "backup/", "to": "guides/"}'
    for link in wp-login.php 'backup/quick start-v2.txt' 'guides/quick start-v3.txt'; do
      curl -b /tmp/cookies $S/dismissals --json "{\"link\": \"$link\"}"
    done
    curl -b /tmp/cookies $S/misses      # {"misses":[]}

## Pins and dismissals

Write a link as `/misses` gives it. **A pin** overrules any guess or correction, and follows its
file through renames. It also catches a link that's repaired into the pinned one, but not another
case, a typo or a cut. It does nothing for a caller who can't read its file, or while their link is
close to another file that's withdrawn.

A pin on a link with doubled or leading slashes counts as a pin on the link without them, and any
spelling reaches it. If an earlier release stored several, only those to files that the caller may
read compete. The plain spelling's wins, or else the oldest. `POST /pins` gives the first of these
refusals that applies, extra slashes aside:

| Status | When |
|-|-|
| 400 | The request is malformed. A link has 1 to 1,024 bytes as it's sent, and isn't just slashes |
| 404 | No file has had the address |
| 409 `address_taken` | The link is a file's current or former address |
| 409 `already_exists` | The link is pinned already |
| 409 `matches_withdrawn` | The link is close to another file that's withdrawn |
| 400 `changes_version` | The link's numbers aren't the file's, and `other_version` isn't true |

**A dismissal** only hides a link or a proposal from editors. The link's requests are still counted,
and the correction can still be posted. There can be 10,000 pins and 10,000 dismissals.

## Downloads

| `GET /files/ADDRESS` gets | When the link is |
|-|-|
| 200 | a file's address |
| 301 | a former address |
| 302 | pinned to a file, or is damaged and clearly meant one |
| 410, with the `reason` | a withdrawn file's address, is pinned to one, or clearly meant one |
| 404, with up to ten `choices` | anything else |

Browsers get the last two as pages, and other clients as JSON. A former address is only searched for
those who could read its file under that name, though the whole of it works for all who can now.

### Run-on text

A mail program may take the rest of a sentence for part of a link. So a whole address, current or
former, leads to its file (302) or its withdrawal (410) when it's followed by one of these:

| Run-on text | As in |
|-|-|
| Text that begins with a space, a comma, a semicolon or `)` | `setup.pdf for details` |
| Text that begins with a full stop and a space | `setup.pdf. Thanks` |
| Text that begins with a capital A to Z and a small a to z, maybe after a full stop | `setup.pdfThanks`, `setup.pdf.Thanks again` |
| The address's extension over again | `setup.pdf.pdf` |

- The address needs an extension, which is a letter after the last dot of its file name. If several
  addresses fit, the longest wins.
- Damage such as an extra encoding is undone. Otherwise the address has to be exact: another case, a
  typo, a correction or a pinned link isn't looked for in front of the text.
- It only applies to a link that would get 404, with no other file among its choices.
- **The link keeps its 404 if the text has a number,** which may be a version, as in
  `setup.pdf for model 3`. So it does if it may have meant another revision or a withdrawn file.
  NOTES.md says when.
- **It also keeps its 404 if the text may be the rest of a longer name.** That's so if the link begins
  with a longer address of a file that the caller may read, whatever follows that. And it's so if
  the text, after its first character, has a dot followed by a letter, as in `node.js giude.pdf`.

Nothing can always tell a name from a sentence, so that last rule errs both ways:

- It misses a longer name that's mistyped and has no extension. So `node.js giude for details` is
  redirected to `node.js`, even if `node.js guide.pdf` is withdrawn.
- It takes any such dot for an extension, even in `setup.pdf, see example.com` or
  `setup.pdf for details.Thanks`.

### Glued-on parameters

A parameter or markup that has become part of the path is dropped, as in `setup.pdf&from=mail`. But
it may be the part of a name that has its version. So **it's kept if it has a number and then what
may be an extension,** as in `fw-1.0b#rev=2.zip` or `kit#rev=2.7z`. That's a dot and a letter, or a
dot and an ending that begins with a digit and has a letter.

- It's always dropped after an extension that begins with a letter from a to z, in either case. So
  `kit.zip&v=3` is redirected to `kit.zip`, and `tool-4.x#rev=2.zip` is read as `tool-4.x`.
- It's dropped if no extension follows its number, so `kit.7z&v=3.1` is redirected to `kit.7z`.
- An ending that begins with a digit may be a version, so it doesn't count as the name's end.
  `kit.7z?ref=site2.com` isn't rescued, though `kit.zip?ref=site2.com` is.

### Whole extensions

A link that ends with a whole extension is only offered a longer name, as `firmware-2.7z` is offered
`firmware-2.7z.sig`. A dot and then only letters and digits, with at least one letter, is an
extension.

- It takes a version's last part for one if that has a letter, so `fw-1.0b` is only offered
  `fw-1.0b.zip`. `setup-2.1` and `tool-4.0-beta` are still redirected to their `.zip`.
- It isn't whole if the address goes straight on with more of the same word. So `setup.pd` is
  redirected to `setup.pdf`, and `report.doc` to `report.docx`.

### Revisions

A guess never changes a number. Two more rules make a file a choice, where it would have been a
redirect. Neither can know every revision, so a number is the safest way to name one.

**A revision letter** that a typo, a look-alike or a cut has changed or lost. That's a capital A to
Z that makes a word by itself in the file's address, as in `RevBGuide`, `revB` or `rev-B`.

- It misses letters in lower case, in a run of capitals or in another alphabet. So
  `pumprevaguide.pdf` is redirected to `pumprevbguide.pdf`, and to `PUMPREVBGUIDE.pdf`.
- It doesn't read the link's capitals, so `PumpRevAGuide.pdf` is redirected to `PumpRevGuide.pdf`.
- It takes any such capital for a revision, even the C of `USB-C`.
- A writer's rename or an editor's correction or pin may still lead from one letter to another.

**A label** that was cut off right after a number: letters before the address's next dot, as when
`tool-4.0` is all that's left of `tool-4.0-beta.zip`.

- It misses a label that follows a dot or a word, and a cut inside the label. So `tool-4.0` is
  redirected to `tool-4.0.beta.zip`, `installer` to `installer-beta.zip`, and `tool-4.0-b` to
  `tool-4.0-beta.zip`.
- It takes any such letters for a label, even those of `report-2027-en.pdf`.

Some Roman numerals are missed too. So `pump-manual-Mark` is redirected to
`pump-manual-Mark-II.pdf`, `bowl-XL.pdf` to `bowl-XI.pdf`, and `chapters-I-V.pdf` to
`chapters-IV.pdf`.

## Other routes

A file's `audience` is `public`, `customers` or `staff`, which is writers and above. The roles are
`newcomer`, `customer`, `writer`, `editor` and `admin`, and each includes those before it.

| Route | For | Takes |
|-|-|-|
| `POST /join`, `/login` | anyone | `{"name", "password"}`. Joining makes a newcomer |
| `POST /logout` | members | |
| `POST /attachments?address=…&audience=…` | writers | The file as the body, up to 256 MiB |
| `GET /attachments`, `/attachments/:id` | writers | For the list, `limit`, and the last page's `next` as `from` |
| `PATCH /attachments/:id` | writers | `{"address"}` to rename it, `{"audience"}`, or both |
| `PUT /attachments/:id/content` | writers | New content as the body |
| `PUT`, `DELETE /attachments/:id/withdrawal` | writers | `{"reason"}` to withdraw it. `DELETE` restores it |
| `GET /misses` | editors | Lists the 200 commonest links that still fail and aren't dismissed, with their `choices` |
| `GET /proposals` | editors | Lists the 20 best corrections, with the `requests` that each would rescue |
| `GET`, `POST /corrections`, `DELETE /corrections/:id` | editors | `{"from", "to"}`, as in a proposal |
| `GET`, `POST /pins`, `DELETE /pins/:id` | editors | `{"link", "address"}`, and maybe `"other_version": true` |
| `GET`, `POST /dismissals`, `DELETE /dismissals/:id` | editors | `{"link"}`, or a proposal's `{"from", "to"}` |
| `PUT /members/:name/role` | admins | `{"role"}` |
| `GET /healthz` | anyone | |

## The proofs in detail

The proofs cover the calls that return, and take the store and the server library at their word.

These rules are proved of the code that decides what a link gets (src/lookup.stet and
src/promises.stet). A *reading* is the link as it was sent, or at any step of undoing its damage.

- **An exact address,** current or former, is never guessed at, or led away by a pin. A caller who
  may read its file gets that file, its new address or its withdrawal. Anyone else gets "not found".
- **Every redirect, choice and withdrawal notice** is about a file that the caller may read. A
  redirect or a choice names one of that file's own addresses.
- **A private former name** is in no answer, unless a reading is that whole name, with or without
  run-on text. This doesn't protect a name from before audiences were remembered, which counts as
  being as public as its file was at the upgrade.
- **A guess keeps the numbers of the repaired link.** A guessed redirect or withdrawal notice has
  exactly those, and run-on text is only dropped if it adds none. A choice has them too, unless it
  looks the same in print, or the link was cut off and the choice has more numbers after the cut.
  This doesn't cover a number that the repair itself drops, as from `kit.zip&v=3`. And a guess may
  lead to a former address, from which a writer's rename leads on to another version.
- **A withdrawn file** is never sent, or redirected to.
- **No guess or pin redirects past a withdrawn file** that the caller may read, if a reading looks
  like its address in print, or is that address or its start but for case, accents and separators.
  This leaves out readings that are all punctuation, links over 1,024 bytes, and a private former
  name that isn't matched exactly. It also leaves out a withdrawn address with more text after it.
- **No guess redirects past a rival that the search found.** A rival is another file that fits as
  well, or a withdrawn one that shares more than its file name with the link.
- **A pinned link** that's no address, and whose file the caller may read, gets that file's current
  address or its withdrawal. The exception is when the search found a withdrawn rival, and the link
  then isn't redirected at all. That holds whatever extra slashes the link or its pin has. Of several
  pins to readable files, it's the plain spelling's, or else the one with the earliest id.
- **A pin only redirects** a link that has the pinned one as a reading, and only if that reading is
  no address that the caller may read, extra slashes aside.
- **Run-on text** changes no file, redirect or withdrawal notice that a link would get anyway. Any
  other link either keeps its choices, or gets the file of the longest readable address that was
  found in front of such text. It only gets that file if no other was among its choices. If a
  withdrawn address was found there too, it's only redirected if the longest begins with that one.
- **Dropping run-on text never leads to a shorter address** than one that a reading begins with, of a
  file that the caller may read.
- **Broken links are rescued,** unless a pin answers first or the link is a hidden file's address.
  - If the repaired link is a readable file's address, it leads to that file or gets choices.
  - A file's best match gets its redirect or its withdrawal notice if it's convincing and has no
    competition. That means that all that was found has the link's numbers, no address that fits as
    well has lost a revision letter, and any other file is live and fits less well. For a typo, no
    other file may have been found.
  - A 404 offers each file of the right version that was found, up to ten.
- **Hidden files change no answer** (src/privacy.stet). Nor do pins to them, private former names
  that weren't sent whole, or dismissals. A name also counts as sent whole with extra slashes, or with
  any text after it if a shorter start of the link has run-on text. The exception is a hidden file's
  exact address, which gets 404 where it might have been rescued, so a caller can sometimes tell that
  it exists. The proof assumes that the indexes find the same addresses with and without the hidden
  ones, which is only tested. Nothing checks how long a reply takes.

Those rules rest on jobs that are only tested, and the [known limits](#known-limits) show where some
go wrong:

- Undoing the damage, and choosing which reading is the repaired link.
- Reading the numbers out of a name, telling what's spelled or looks the same, and telling which
  matches are convincing. That includes Roman numerals, revision letters, labels and extensions.
- That the search finds typos, corrections, every live rival and a typo's withdrawn namesakes, and
  that those make the typo doubtful.
- That a damaged link does reach its pin, that the least repair wins, and which slashes are extra.
- What counts as run-on text, that such a link is in fact rescued, and the other ways in which a
  revision, a withdrawn file or the look of a file name stops that.

These are proved of the download route (src/downloads.stet and src/unreadable.stet):

- It asks about the link that was sent, with the audience that the visitor's role belongs to.
- It sends content only if the answer is a file, and then that file's. No other module may call the
  library to send any. Each other answer has the status in the table above, and a redirect is made
  to the answer's address.
- The redirect for a link that the router can't read is a 302, for GET and HEAD alone, to a link
  under /files/. It reads nothing that's stored.

It's only tested that the route's read returns the deciding function's answer, that an address is
written correctly as a URL, and that the notices have the right bodies. So is it that the router can
read the link that it's redirected to, which still reaches its pin.

It's proved of every route (src/state.stet) that no address is ever removed or given to another
file, and that no file is removed. Every pin names a file that exists. Each address records the
widest audience that its file had while it was current. It's indexed for those who are in both that
audience and the file's present one, and as withdrawn just when the file is. What the upgrade
records for older addresses is only tested.

It's checked at every change that only writers change files or their addresses, that only editors
change corrections, pins and dismissals, and that the quotas are kept.

These are only tested too: which damage is rescued; that proposals' counts are right, and fit in
memory; which failed links are remembered and listed; what a dismissal hides; which pins are
refused; who may use each route; and what survives a crash, a full disk or a race. One test runs the
whole server against a plain list of files.

test/run.py runs the built server with the largest file, full lists of long and short failed links,
the most pins and dismissals, and downloads that overlap replacements. With `FILES=90000` on four
cores, it worked out the proposals in 2 to 5 s and the failed links in 1 s, and used 330 MB at most.
Downloads were as fast with 10,000 pins and 10,000 dismissals as with none.

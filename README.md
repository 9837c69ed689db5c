# Link rescue

An HTTP attachment store for a help center, which works out which file a broken link meant. It
redirects clear cases, offers choices for doubtful ones, and shows editors the prefix corrections
that would rescue the most failed requests. NOTES.md has the open questions and the finer rules.

## Running it

    stet build
    ADMIN_NAME=admin ADMIN_PASSWORD='a long password' tmp/main

It listens on `HOST` and `PORT` (127.0.0.1:8080), and keeps its data in `DATA` (data/). Sessions are
cookies, so in public put it behind a TLS proxy, and set `STET_BEHIND_PROXY=https` and `HOSTS`.

    S=http://127.0.0.1:8080
    curl -c /tmp/cookies $S/login --json '{"name": "admin", "password": "a long password"}'
    curl -b /tmp/cookies "$S/attachments?address=guides/quick%20start-v2.txt&audience=public" \
      -H 'content-type: text/plain' --data-binary 'Plug it in.'

    curl -L "$S/files/guides/quick%2520start-v2.txt"   # encoded twice: Plug it in.
    curl -L "$S/files/Guides/Quick_Satrt-v2.txt)."     # retyped: Plug it in.
    curl "$S/files/guides/quick%20st"                  # cut off before its version: one choice
    curl "$S/files/guides/quick%20start-v3.txt"        # another version: no choices

    for i in 1 2; do curl "$S/files/manuals/quick%20start-v2.txt"; done; sleep 2
    curl -b /tmp/cookies $S/proposals                  # manuals/ to guides/ would rescue 2
    curl -b /tmp/cookies $S/corrections --json '{"from": "manuals/", "to": "guides/"}'
    curl -L "$S/files/manuals/quick%20start-v2.txt"    # Plug it in.

## Downloads

| `GET /files/ADDRESS` gets | When the link is |
|-|-|
| 200 | a file's address |
| 301 | a former address |
| 302 | damaged, and clearly meant one file |
| 410, with the `reason` | a withdrawn file's address, or clearly meant one |
| 404, with up to ten `choices` | anything else |

Browsers get the last two as pages, and other clients as JSON.

## Other routes

A file's `audience` is `public`, `customers` or `staff`, which is writers and above. The roles are
`newcomer`, `customer`, `writer`, `editor` and `admin`, and each includes those before it.

| Route | For | Takes |
|-|-|-|
| `POST /join`, `/login` | anyone | `{"name", "password"}`. Joining makes a newcomer |
| `POST /logout` | members | |
| `POST /attachments?address=…&audience=…` | writers | The file as the body, up to 256 MiB |
| `GET /attachments`, `/attachments/:id` | writers | For the list, `limit`, and the last page's `next` as `from` |
| `PATCH /attachments/:id` | writers | `{"address"}` to rename it, `{"audience"}`, or both |
| `PUT /attachments/:id/content` | writers | New content as the body |
| `PUT`, `DELETE /attachments/:id/withdrawal` | writers | `{"reason"}` to withdraw it. `DELETE` restores it |
| `GET /misses` | editors | Lists the 200 commonest failed links |
| `GET /proposals` | editors | Lists the 20 best corrections, with the `requests` that each would rescue |
| `GET`, `POST /corrections`, `DELETE /corrections/:id` | editors | `{"from", "to"}`, as in a proposal |
| `PUT /members/:name/role` | admins | `{"role"}` |
| `GET /healthz` | anyone | |

## What's proved, and what isn't

Proved of the function that decides what a link gets (src/lookup.stet and src/verdict.stet):

- An exact address, current or former, is never guessed at. A caller who may read its file gets that
  file, its new address or its withdrawal, and anyone else gets "not found".
- Every redirect, choice and withdrawal notice is about a file that the caller's audience may read.
- A guessed redirect has exactly the numbers that the link has once its damage is undone. Reading
  the numbers out of a name, and undoing the damage, are only tested. So is that choices keep the
  link's version.
- A withdrawn file is never sent, or redirected to. No guess leads to a live file if the search found
  another that fits as well, or a withdrawn one that shares more than its file name. That the search
  finds those is only tested, against a scan of every address.

Proved of every route: no address is ever removed or given to another file, and no file is removed.

Checked at every change: only writers change files, only editors change corrections, and the quotas.

Only tested: which damage is rescued; that hidden files don't affect answers in other ways (NOTES.md
has the one exception); that proposals' counts are right; turning roles into audiences, and answers
into responses; and what survives a crash, a full disk or a race.

test/run.py runs the built server with the largest file, and a full list of failed links. With
`FILES=90000` on four cores, it served some 9,000 failed links a second, worked out the proposals in
2 s, and used 175 MB.

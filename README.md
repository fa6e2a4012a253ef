# Fair Turns

An animal shelter's adoption page that shares its daily featured places fairly, and keeps bonded pairs together. Volunteers write profiles. Staff release them, record holds, adoptions and bonds, and confirm the list that the app proposes each day. Visitors need no account.

Each day's places are split equally among the available animals, with a pair counting as one. Those parts add up to an animal's *fair share*, and the places go to whoever's featured days are furthest behind it. NOTES.md has the rules, and the choices that the brief left open.

## Starting it

    ADMIN_EMAIL=you@example.com ADMIN_PASSWORD=a-long-password stet run --watch

That needs Node 22.15 or later. Visitors go to http://127.0.0.1:8081, and the team signs in at /team. There the admin sets the shelter's name and time zone, and invites people, whose mail `stet run` prints. Admins give roles, and can demote or disable each other.

To look around, press "Load sample animals". Records can't be deleted, so remove the data folder before you use it for real.

    stet prove --thorough
    stet test --thorough --scripts
    stet accept    # after a saved type changes

Start reading at src/fairness.stet, which chooses the list, src/listings.stet, which says what visitors may see, and src/state.stet, which has the saved data and its rules. The screens are in site/src/.

## What's proved
These hold for every input, given that Stet's store and sign-in work as documented.

- The adoption page's data has every available animal, and nobody who is on hold, gone or unreleased. It has only the released words and photo's id, and never one of a pair without the other. One animal's page is sent just when it's available, on the same terms. (src/gallery.stet)
- Given the candidates and their tallies, the choice fills every place that it can, and leaves out nobody who is further behind than a chosen animal, or than both of a chosen pair. A day's shares add up to the places filled, but for rounding. (src/fairness.stet)
- No mutation changes or replaces a day's list, or saves one for any day but the shelter's today, or for anyone but staff.
- No mutation leaves a bond one-sided, or lets one of a pair leave without the other.
- No mutation lets a volunteer change a released profile, a hold, an adoption, a bond or a private note, or lets anyone but an admin change the settings. History is only added to.
- Only one function can read a private note, and it gives a volunteer nothing.

**Checked on every save, and not proved:** that a new list counts just the available animals, keeps pairs whole and features those furthest behind, and that the tallies move by exactly that list. A separate piece of code judges that (src/list_rules.stet), and a change that fails isn't saved.

**Only tested:** everything else. That includes all the screens, which cards are shown as featured, who can fetch a photo, ties, the forecast, working out the shelter's date, and the refusal of a decision from a screen that's out of date. Scenes cover several staff confirming at once, lost replies and crashes, and src/model.tests compares generated weeks with a plain model.

## Ready-made parts
The page uses Stet's look, data_table, diff_view, uploads, icons, avatar, dialog, toasts, tabs and combobox. It leaves out zoomable, since a profile has one small photo, and tooltips, since the only hints are the dates on the strip of days, which a plain title gives. The people and the past lists are short lists with no columns to sort, so they aren't data tables.

## Putting it online
Stet's pages are experimental.

For a hosting service, run `stet release --verify --target x86_64-linux-gnu` and then `stet deploy docker`, which adds a Dockerfile and out/backup. Ship everything in out/, and give it these settings. `stet doc DEPLOY BACKUPS` has the rest.
- HOST=0.0.0.0 serves other machines, and PORT is 8080 by default. HOSTS lists the names that people call it by, separated by commas, such as notes.example.com or a router's nas.lan or nas.fritz.box. The server refuses any other, apart from an address or a local name such as localhost.
- STET_BEHIND_PROXY=https says that a proxy in front of it handles TLS. With no proxy, as on a local network, set it to `none`. Passwords and cookies then travel unencrypted.
- DATA is the folder that it saves in, which has to be on a disk that lasts. After the first start, set DATA_THERE=1, so that it won't start empty if that disk is missing. Back it up with `out/backup --from FOLDER --to NEW_FOLDER`, and never with cp.
- ADMIN_EMAIL and ADMIN_PASSWORD add an admin. Use an address that's yours, since its mail can reset the password. If no admin can sign in, a new address adds another.
- SMTP is the mail relay's HOST:PORT, and SMTP_LOGIN is user:password@HOST if it needs a login. MAIL_FROM is the sender's address, and SITE_URL is where a mail's links lead.

# Fair Turns

An animal shelter's adoption page that shares its daily featured places fairly, and keeps bonded pairs together. Volunteers write profiles. Staff release them, record holds, adoptions and bonds, and confirm the list that the app proposes each day. Visitors need no account, and can ask about an animal from its page. Staff answer those enquiries, see who has asked before, and reserve an animal for one of them at a time.

Each day's places are split equally among the available animals, with a pair counting as one. Those parts add up to an animal's *fair share*, and the places go to whoever's featured days are furthest behind it. NOTES.md has the rules, and the choices that the brief left open.

## Starting it

    ADMIN_EMAIL=you@example.com ADMIN_PASSWORD=a-long-password stet run --watch

That needs Node 22.15 or later. Visitors go to http://127.0.0.1:8081, and the team signs in at /team. There the admin sets the shelter's name and time zone, and invites people, whose mail `stet run` prints. Admins give roles, and can demote or disable each other.

To look around, press "Load sample animals". Records can't be deleted, so remove the data folder before you use it for real.

    stet prove --thorough
    stet test --thorough --scripts
    stet accept    # after a saved type changes

Start reading at src/fairness.stet, which chooses the list, src/listings.stet, which says what visitors may see, and src/state.stet, which has the saved data and its rules. The screens are in site/src/. The longer proofs are in src/proofs/, and proofs/ has what the prover saved.

## What's proved
These hold for every input, given that Stet's store and sign-in work as documented. They say nothing of a call that panics, as one does if a saved bond is one-sided.

**The daily list** (src/featured.stet, src/list_rules.stet)
- A list that any mutation saves counts each available animal once, and nobody else. It keeps pairs whole, fills every place that it can, and gives them to those furthest behind by the stored tallies, with ties settled as NOTES.md says.
- Each animal on it gains one available day and an equal share, and each featured one gains a featured day and has its last turn brought up to date. Nothing else changes a tally. The shares of a day's single animals and pairs add up to the places filled, but for rounding.
- The proposal that the team is sent is accepted if anyone is available, unless the day or the proposal has changed or the day has its list. What's saved is the proposal that staff sent back.
- No mutation changes or replaces a day's list, or saves one for any day but the shelter's today, or for anyone but staff.

**What visitors get** (src/gallery.stet, src/privacy.stet)
- The adoption page's data has each available animal on just one card, and nobody who is on hold, gone or unreleased. A card has a single animal or both of a pair. Its words, photo id and age come from the released profile. One animal's page is sent just when it's available, on the same terms.
- A card is featured just when one of its animals is on today's list. Both groups start with whoever is furthest behind.
- Neither of those replies, nor a refusal, depends on a draft, a hidden animal's profile or status, the history, a note, an enquiry or a member's name. The order does reflect the tallies.
- The lookup behind a photo's public address finds the released photo of an available animal, and no other.

**Enquiries** (src/asking.stet, src/state.stet)
- A visitor's enquiry is accepted just when the animal is available, the day's count is under 200, and it has a well-formed address or else a number and no address. It's saved as New, about that animal and its partner, and changes no animal, list, tally or setting. Every hidden animal gets the same refusal as an unknown id (src/privacy.stet). Staff can enter one about any animal who hasn't left, whatever the count.
- No mutation lets anyone but staff act on an enquiry, or add one that isn't counted toward the day's 200. None deletes one, changes its animals or reopens it. What was written is never changed, and is only erased once the enquiry is closed.
- An enquiry is only closed by Close for that enquiry (src/main.stet), or as "Adopted" by the adoption of the animal that's reserved for it.
- Only one function can read what someone wrote, and it gives a volunteer nothing. A volunteer's "Needs attention" has no enquiries, and their record of an animal doesn't name whom it's reserved for.

**Repeats** (src/repeats.stet, src/inbox.stet, src/asking.stet)
- On every page of enquiries that staff are sent, one is marked "Asked before" just when it's open and matches an older open one, as NOTES.md defines that. The mark has the date of the oldest that it matches. Staff who save a repeat are sent that date, and otherwise get none.
- Being a repeat has no bearing on whether an enquiry is accepted. It's saved with its own words, and no other enquiry, or what was written in it, changes.
- A visitor or a volunteer who sends an enquiry gets the same reply or refusal whoever has asked before, given the same count for the day (src/privacy.stet).

**Reservations** (src/reservations.stet, src/reservation_rules.stet)
- After any mutation, and once a server has started, an animal is reserved for one enquiry at most. It's on hold and hidden, and so is any partner, who is reserved for the same one. That enquiry is Reserved, and has no other reservation.
- Reserving only works for an unreserved animal and a New or Contacted enquiry. Each animal who wasn't on hold goes on hold as "Adoption pending", due in 7 days, and one who was keeps that hold.
- Cancelling makes the enquiry Contacted. Neither that nor closing it changes any hold. A reserved animal's adoption closes its enquiry as "Adopted", and any other departure makes it Contacted.
- No mutation starts or ends a reservation without an event in each animal's history.

**Other changes** (src/state.stet)
- Only staff change the profile that visitors read, and only by Release for that animal, which the history records. No other mutation can record a release (src/main.stet), except the one that loads the samples, and that only works in an empty shelter. No mutation both edits a saved profile and releases the edit. `release` gives visitors the words and the photo id that staff sent back. No edit is left marked as released.
- Recording a hold, a departure or a return hides the animal and its partner. No mutation brings back an animal who has left, except on hold and with the return in its history.
- No mutation changes a saved animal's status or partner without adding an event that says so to its history. So a hold can't end unrecorded.
- An animal who is on hold or has left only gets back into care, where visitors may see it, by End hold for that animal. No other mutation can record the end of a hold (src/main.stet).
- No mutation deletes an animal, leaves a bond one-sided, or lets one of a pair leave without the other.
- No mutation lets a volunteer change a hold, an adoption, a bond, a reservation or a private note, or lets anyone but an admin change the settings. History is only added to.
- Only one function can read a private note. It gives a volunteer nothing, and nor does the history that they're sent.

**Where the proofs stop.** They take the shelter's dates from `State.today` and `State.local_time`, "added first" and "older" from the order of ids, the wording of an age from `pets.age`, the day's count of enquiries from `State.enquiries_sent_on`, and a well-formed address from Stet's `is_email`, which are only tested. They end at what a query returns or a mutation saves, so they don't cover the screens, or timing. The rules about changes don't judge rows that an earlier release saved. "End hold", "Release" and "Close" above mean the mutations `end_hold`, `release` and `enquiries.close`, and which button calls each is only tested. A new mutation in the same file as one of those could call it, unless it claims not to, as today's all do.

**Checked on every save, and not proved:** that only staff set someone else's name. The proved rules in `State.rules` are checked on every save too, and a change that fails one isn't saved.

**Only tested:** everything else. That includes all the screens, the team's tables and the forecast, sending a photo's file, accounts, that valid changes other than a confirmation or a new enquiry are accepted, which enquiries each list has and in what order, that an animal is only reserved for an enquiry on its record, the reason and the date of a return's hold, that erasing a note removes all of it, and the refusal of a hold, an adoption, a bond, a reservation or an action on an enquiry from a screen that's out of date. It's also only tested that staff are shown what they release, and since a test's browser loads no photos, that theirs isn't cropped has only been checked by eye. That no other route gives away a draft, a note, an enquiry or an address is tested by playing scenes with and without the secret (src/access.tests). Other scenes cover staff or visitors acting at once, in about ten orders each, lost replies and crashes. src/model.tests compares generated weeks with a plain model, through newcomers, drafts, holds, bonds, adoptions, returns and changes of the places and the time zone. src/enquiry_model.tests does the same for enquiries, repeats and reservations.

## A limit on photos
The page shrinks a photo, and leaves out what's hidden in its file, such as where it was taken. The server doesn't, since invited members are trusted not to send photos around the page. One who calls the server directly can send a picture of up to 4 MB with anything hidden in it, which visitors get once it's released. Nor is there a limit on how many photos are stored.

## Limits on enquiries
The 200 a day are shared by all visitors, so one person can use them up, and the rest are then asked to phone or visit. Visitors aren't told that an enquiry is a repeat, for the reason at the top of NOTES.md. Erasing takes the person's details out of the app, but not out of a private note that staff wrote, a backup, or the store's log on disk before that's next compacted.

## Ready-made parts
The page uses Stet's look, data_table and its pagination, diff_view, uploads, icons, avatar, dialog, toasts, tabs and combobox. It leaves out zoomable, since a profile has one photo, which staff are shown whole, and tooltips, since the only hints are the dates on the strip of days, which a plain title gives. The people and the past lists are short lists with no columns to sort, so they aren't data tables. Nor are the enquiries, each of which has a message of up to 1,000 characters and keeps its place in line.

## Putting it online
Stet's pages are experimental.

For a hosting service, run `stet release --verify --target x86_64-linux-gnu` and then `stet deploy docker`, which adds a Dockerfile and out/backup. Ship everything in out/, and give it these settings. `stet doc DEPLOY BACKUPS` has the rest.
- HOST=0.0.0.0 serves other machines, and PORT is 8080 by default. HOSTS lists the names that people call it by, separated by commas, such as notes.example.com or a router's nas.lan or nas.fritz.box. The server refuses any other, apart from an address or a local name such as localhost.
- STET_BEHIND_PROXY=https says that a proxy in front of it handles TLS. With no proxy, as on a local network, set it to `none`. Passwords and cookies then travel unencrypted.
- DATA is the folder that it saves in, which has to be on a disk that lasts. After the first start, set DATA_THERE=1, so that it won't start empty if that disk is missing. Back it up with `out/backup --from FOLDER --to NEW_FOLDER`, and never with cp.
- ADMIN_EMAIL and ADMIN_PASSWORD add an admin. Use an address that's yours, since its mail can reset the password. If no admin can sign in, a new address adds another.
- SMTP is the mail relay's HOST:PORT, and SMTP_LOGIN is user:password@HOST if it needs a login. MAIL_FROM is the sender's address, and SITE_URL is where a mail's links lead.

# Fair Turns

Fair Turns is an animal shelter's adoption page. It shares the day's few featured places fairly, so that the same appealing animals don't get all the attention, and it keeps bonded pairs together.

Each day's places are split equally among the available animals, with a pair counting as one. Those parts add up to an animal's *fair share*, and the places go to the animals whose featured days are furthest behind it.

- **Visitors** need no account. They see the featured animals first, browse the others, and send an enquiry from an animal's page.
- **Volunteers** write profiles and add photos.
- **Staff** release profiles to visitors, record holds, adoptions and bonds, and confirm the list that the app proposes each day. They also answer enquiries, reserve an animal for one person at a time, and invite volunteers. Nobody can join without an invitation.
- **Admins** also change the shelter's settings and give roles, and can demote or disable each other.

## Try it
You need Stet, and Node 22.15 or later.

1. Start the app from this folder, and wait until it prints "Open http://127.0.0.1:8081".

       ADMIN_EMAIL=you@example.com ADMIN_PASSWORD=a-long-password stet run --watch

2. Open http://127.0.0.1:8081/team, and sign in as `you@example.com` with the password `a-long-password`.
3. Press "Load sample animals", and then "Load them". The Today screen now proposes a list for the three places.
4. Press "Confirm today's list".
5. Press "See it as a visitor". "Featured today" shows Barnaby first, then the pair Miso & Tofu, and then Clover.

Everyone starts level, so the first turns go to those who were added first. "Coming up", on the Today screen, shows whose turns are next.

Records can't be deleted, so stop the app and remove the folder `data` before you use it for real. Then set the shelter's name and time zone in Settings, and invite the team in People. `stet run` prints their mail instead of sending it.

## What's proved, and what's only tested
The proofs cover what the server saves and sends, for every input.

- **The daily list is fair.** It counts each available animal once, keeps pairs whole, and fills every place that it can with those who are furthest behind. Each animal who is counted gains an equal share, and nothing else changes a share.
- **A day has at most one list.** Only staff can confirm it, and only on that day. It's the proposal that they confirmed, and it never changes.
- **Visitors are sent just the available animals,** each on one card with its released profile, and a pair together. A card is featured just when one of its animals is on today's list. Nothing that they're sent about the animals depends on a draft, a hidden animal's profile, the history, a note or an enquiry.
- **Only staff change what visitors read,** by releasing the version that they chose. The samples come already released, and only go in an empty shelter.
- **A hold or a departure hides the animal and its partner,** and the animal is only shown again after staff end a hold on it. A pair leave together, and a volunteer can't change a hold, an adoption, a bond or a reservation.
- **No record or enquiry is deleted,** and each change of status, bond or reservation is added to the animal's history.
- **A visitor's enquiry is accepted** just when the animal is available, the day's 200 aren't used up, and it has a well-formed address, or else a number and no address. It changes no share and no public page. Only staff can act on it, and closing it is final.
- **"Asked before" marks just the repeats,** each with the date of its first. The reply to an enquiry tells nobody but staff who has asked.
- **An animal is reserved for one enquiry at most,** and is on hold, with any partner, for as long as it's reserved.
- **A private note, or an enquiry's words, can be read by just one function,** which gives them only to staff.

The proofs assume that Stet's store and sign-in work as documented. They don't cover data that an earlier release saved, or a call that panics.

Two rules are checked on every save, and aren't proved. Only staff can set someone else's name, and no invitation stands once its recorded sender is disabled or couldn't send it.

Everything else is only tested, by scenes that include crashes, lost replies and people acting at once, and by comparing the server with three plain models. That includes these:

- The proofs rely on the shelter's dates, the wording of an age, the day's count of enquiries, the check of an address, the order of ids, and reading an enquiry's words back. Those are only tested.
- So are the screens, including which call each button makes, and the names and pictures that staff are shown when they decide.
- So are accounts, roles, invitations, sending photos, the forecast and the order of enquiries.
- It's only tested that most valid calls are answered, that most decisions are refused from an out-of-date screen, and that no other route gives away a draft, a note, an enquiry or an address.

That staff see a new photo uncropped has only been checked by eye.

## Limits
**Turns**
- An animal can be charged a whole turn for little or none of a day, if the list is confirmed late, the time zone changes, or it goes on hold just after the confirmation, which leaves its place empty.
- Past lists counts a pair as two available animals but as one for the share, so that day's figures don't seem to add up.

**Profiles, photos and bonds**
- Unticking a "Good with" box and ticking it again can count as an edit that staff have to review.
- The page shrinks a photo and removes what's hidden in its file, such as where it was taken, but the server trusts members to use the page. One who calls it directly can send up to 4 MB with anything hidden in it, which visitors get once it's released.
- There's no limit on how many photos are stored.
- Two animals with the same name, species, breed, sex and standing look the same in the list of partners. The form shows the chosen one's picture and headline, and if those are alike too, staff have to edit one.

**Enquiries and reservations**
- All visitors share 200 enquiries a day, and any text passes as a phone number, so one person can use them up and leave staff to close each by hand.
- A visitor isn't told that their enquiry is a repeat, since that would show a stranger who has asked.
- A number that isn't written in the digits 0 to 9 never matches another, while a stand-in such as "0" can make two people look like one.
- Erasing an enquiry leaves the same person's details in its repeats, and closed repeats have no mark to find them by.
- Erasing doesn't reach a private note that staff wrote, a backup, or the store's log on disk before that's next compacted.
- Recording a reserved animal's adoption by mistake closes that person's enquiry for good, so they lose their place in line even after a return.
- An animal who is reserved while on a hold with no date keeps that hold, so no reminder ever comes up for the reservation.
- With scripts turned off, a visitor gets the enquiry form, but "Send enquiry" does nothing and says nothing.

**Accounts**
- Pressing Escape three times at "Your session has ended" throws away the form that's hidden behind it.
- An invitation that can't be delivered looks like any other, and only the server's log says why no mail came.
- An invitation from before the app recorded senders doesn't end when its sender is disabled or demoted. After upgrading, look through People, and delete or send again those that are still waiting.
- Staff can enable a volunteer whom an admin disabled, who can then sign in with their old password.

**Running it**
- Stet's pages are experimental, and the backup that's described below hasn't been tried with this app.

## Working on it
NOTES.md has the rules, and AGENTS.md says how to change the code safely. Start reading at src/fairness.stet, which chooses the list, and src/listings.stet, which says what visitors may see. The saved data is in src/state.stet, its rules are in src/rules/, and the screens are in site/src/. A change has to pass these two commands:

    stet prove --thorough
    stet test --thorough --scripts

The page uses Stet's look, data_table and its pagination, diff_view, uploads, icons, avatar, dialog, toasts, tabs and combobox. It leaves out zoomable, since a profile has one photo, which staff are shown whole, and tooltips, since the only hints are the dates on the strip of days, which a plain title gives. The people and the past lists are short lists with no columns to sort, so they aren't data tables. Nor are the enquiries, each of which has a message of up to 1,000 characters and keeps its place in line.

## Putting it online
For a hosting service, run `stet release --verify --target x86_64-linux-gnu` and then `stet deploy docker`, which adds a Dockerfile and out/backup. Ship everything in out/, and give it these settings. `stet doc DEPLOY BACKUPS` has the rest.
- HOST=0.0.0.0 serves other machines, and PORT is 8080 by default. HOSTS lists the names that people call it by, separated by commas, such as notes.example.com or a router's nas.lan or nas.fritz.box. The server refuses any other, apart from an address or a local name such as localhost.
- STET_BEHIND_PROXY=https says that a proxy in front of it handles TLS. With no proxy, as on a local network, set it to `none`. Passwords and cookies then travel unencrypted.
- DATA is the folder that it saves in, which has to be on a disk that lasts. After the first start, set DATA_THERE=1, so that it won't start empty if that disk is missing. Back it up with `out/backup --from FOLDER --to NEW_FOLDER`, and never with cp.
- ADMIN_EMAIL and ADMIN_PASSWORD add an admin. Use an address that's yours, since its mail can reset the password. If no admin can sign in, a new address adds another.
- SMTP is the mail relay's HOST:PORT, and SMTP_LOGIN is user:password@HOST if it needs a login. MAIL_FROM is the sender's address, and SITE_URL is where a mail's links lead.

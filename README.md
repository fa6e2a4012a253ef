# Fair Turns

An animal shelter's adoption page that shares its daily featured places fairly, and keeps bonded pairs together. Volunteers write profiles. Staff release them, record holds, adoptions and bonds, and confirm the list that the app proposes each day. Visitors need no account, and can ask about an animal from its page. Staff answer those enquiries, see who has asked before, and reserve an animal for one of them at a time.

Each day's places are split equally among the available animals, with a pair counting as one. Those parts add up to an animal's *fair share*, and the places go to whoever's featured days are furthest behind it. NOTES.md has the rules, and the choices that the brief left open.

## Starting it

    ADMIN_EMAIL=you@example.com ADMIN_PASSWORD=a-long-password stet run --watch

That needs Node 22.15 or later. Visitors go to http://127.0.0.1:8081, and the team signs in at /team. There the admin sets the shelter's name and time zone, and invites people, whose mail `stet run` prints. Admins give roles, and can demote or disable each other.

To look around, press "Load sample animals". Records can't be deleted, so remove the data folder before you use it for real.

    stet prove --thorough
    stet test --thorough --scripts
    stet accept    # after a saved type changes

Start reading at src/fairness.stet, which chooses the list, src/listings.stet, which says what visitors may see, and src/state.stet, which has the saved data and its rules. The screens are in site/src/. The longer proofs are in src/proofs/, and proofs/ has what the prover saved.

## What's proved
These hold for every input, given that Stet's store and sign-in work as documented. They're about what the server saves and sends, so they don't cover the screens, or timing. A *mutation* is a call to the server that saves something.

**The daily list** (src/featured.stet, src/rules/lists.stet)
- Every saved list counts each available animal once, and nobody else. It keeps pairs whole, fills every place that it can, and gives the places to those who are furthest behind, with ties settled as NOTES.md says.
- Each animal who is counted gains one available day and an equal share. Each featured one also gains a featured day, and has its last turn brought up to date. Nothing else changes those figures. A day's shares add up to the places filled, but for rounding, with a pair counting once.
- Staff can confirm the proposal that they were sent, if anyone is available, unless the day or the proposal has changed or the day already has its list. What's saved is the proposal that they confirmed. That the names and pictures sent with it are those of its animals is only tested.
- Only staff can save a list, and only for the shelter's today. No mutation changes or replaces one.

**What visitors get** (src/gallery.stet, src/privacy.stet)
- The adoption page is sent each available animal on just one card, and nobody who is on hold, gone or unreleased. A card has a single animal or both of a pair. Its words, photo id and age come from the released profile. One animal's page is sent just when it's available, on the same terms.
- A card is featured just when one of its animals is on today's list. The featured cards, and the others, each start with whoever is furthest behind.
- Nothing that either page is sent about the animals, even a refusal, depends on a draft, a hidden animal's profile, why it's hidden, the history, a note, an enquiry or a member's name. The cards' order does show who is further behind.
- A photo's public address finds the released photo of an available animal, and no other. Sending its file is only tested.

**Enquiries** (src/asking.stet, src/state.stet)
- A visitor's enquiry is accepted just when the animal is available, the day has had fewer than 200, and it has a well-formed address, or else a number and no address. Any text that isn't blank counts as a number. Staff can enter one about any animal who hasn't left, however many the day has had.
- A visitor's is saved as New, about that animal and its partner, and changes no animal, list, share or setting. Every hidden animal gets the same refusal as one who never existed (src/privacy.stet).
- Only staff can act on an enquiry, or add one that doesn't count toward the day's 200. No mutation deletes one, changes its animals or reopens it. What was written is never changed, and can only be erased once the enquiry is closed.
- An enquiry is only closed by Close for that enquiry (src/main.stet), or as "Adopted" by the adoption of the animal that's reserved for it.
- Only one function can read a saved enquiry's words, and it gives a volunteer nothing. A volunteer's "Needs attention" has no enquiries, and their record of an animal doesn't name whom it's reserved for.

**Repeats** (src/repeats.stet, src/inbox.stet, src/asking.stet)
- On every page of enquiries that staff are sent, one is marked "Asked before" just when it's open and matches an older open one, as NOTES.md defines that. The mark has the date of the oldest that it matches. Staff are sent that date when they save a repeat, and no date when they save any other enquiry.
- Being a repeat has no bearing on whether an enquiry is accepted. It's saved with its own words, and no other enquiry, or what was written in it, changes.
- A visitor or a volunteer who sends an enquiry can't tell from the reply who has asked before. A refusal does tell them that the day's 200 are used up (src/privacy.stet).

**Reservations** (src/reservations.stet, src/rules/reservations.stet)
- An animal is reserved for one enquiry at most. It's on hold and hidden, and so is any partner, who is reserved for the same one. That enquiry is Reserved, and has no other reservation.
- Only an unreserved animal can be reserved, and only for a New or Contacted enquiry. It and any partner go on hold as "Adoption pending", due in 7 days, but one who is already on hold keeps that hold.
- Cancelling a reservation makes its enquiry Contacted. Neither that nor closing the enquiry changes any hold. A reserved animal's adoption closes its enquiry as "Adopted", and any other departure makes it Contacted.
- A reservation never starts or ends without an event in each animal's history.

**Profiles, holds and bonds** (src/state.stet)
- Only staff change the profile that visitors read, and only by Release for that animal, which the history records (src/main.stet). The samples come already released, and only go in an empty shelter.
- Release gives visitors the words and the photo id of the version that staff chose to release. No mutation both edits a saved profile and releases the edit, or leaves an edit marked as released.
- Recording a hold, a departure or a return hides the animal and its partner. An animal who has left only comes back on hold, with the return in its history.
- An animal who is on hold or has left is only shown to visitors again after End hold for that animal (src/main.stet).
- Each change to an animal's status or partner adds an event to its history, and history is only added to.
- No mutation deletes an animal, leaves a bond one-sided, or lets one of a pair leave without the other.
- A volunteer can't change a hold, an adoption, a bond, a reservation or a private note. Only an admin can change the settings.
- Only one function can read a saved private note. It gives a volunteer nothing, and the history that they're sent has no notes.

**Where the proofs stop**
- They rely on these, which are only tested: the shelter's dates (`State.today` and `State.local_time`), the wording of an age (`pets.age`), the day's count of enquiries (`State.enquiries_sent_on`), what a well-formed address is (Stet's `is_email`), and that the order of ids says who came first.
- It's only tested that an enquiry's words are read back as they were saved (`access.letter`). Both what staff read and the marks on repeats rely on that.
- They take each person's role as given. Who may invite people, give roles or disable an account is only tested.
- "End hold", "Release" and "Close" mean the mutations `end_hold`, `release` and `enquiries.close`. Which button calls each is only tested. A new mutation in the same file as one of those could call it, unless it claims not to, as today's all do.
- The rules about changes don't judge data that an earlier version of the app saved. No proof covers a call that panics, as one does if a saved bond is one-sided.

**Checked on every save, and not proved:** that only staff set someone else's name, and that no invitation is left standing whose recorded owner is disabled or couldn't send it. That the right owner is recorded is only tested. The proved rules in `State.rules` are checked on every save too, and a change that fails one isn't saved.

**Only tested:** everything else, including these.
- All the screens, the team's tables, the forecast and accounts.
- That staff are shown what they release, and that their press is stopped by someone else's change but not by their own photo. That a photo isn't cropped has only been checked by eye, since a test's browser loads no photos.
- That a valid call is answered and not refused, apart from a confirmation, a new enquiry and one animal's page.
- That a hold, an adoption, a bond, a reservation or an action on an enquiry is refused from a screen that's out of date.
- Which enquiries each list has and in what order, and that an animal is only reserved for an enquiry on its record.
- The reason and the date of a return's hold, and that erasing a note removes all of it.
- That no other route gives away a draft, a note, an enquiry or an address. src/access.tests plays scenes with and without each secret.

Other scenes cover lost replies, crashes, and staff or visitors acting at once, in about ten orders each. src/list_model.tests compares generated weeks with a plain model, through newcomers, drafts, holds, bonds, adoptions, returns and changes of the places and the time zone. src/enquiry_model.tests does the same for enquiries, repeats and reservations, and src/invitation_model.tests for invitations. src/photo_sending.tests sends generated runs of photos through outages and slow or lost requests.

## A limit on invitations
An invitation ends when whoever last sent it or changed its role is disabled, or is given a role that couldn't send it. One from before the app recorded that has no known sender, so it stands until it's sent again or given another role. After upgrading, look through People, and delete or send again those that are still waiting.

## A limit on photos
The page shrinks a photo, and leaves out what's hidden in its file, such as where it was taken. The server doesn't, since invited members are trusted not to send photos around the page. One who calls the server directly can send a picture of up to 4 MB with anything hidden in it, which visitors get once it's released. Nor is there a limit on how many photos are stored.

## A limit on bonding
Two animals who have the same name, species, breed and sex, and who are alike in being on hold or released, look the same in the list of partners. The form shows the picture and headline of the one that's chosen. If they still look alike, staff have to edit one.

## Limits on enquiries
The 200 a day are shared by all visitors, so one person can use them up, and the rest are then asked to phone or visit. Visitors aren't told that an enquiry is a repeat, since that would show a stranger who has asked (rule 10 in NOTES.md). Erasing takes the person's details out of the app, but not out of a private note that staff wrote, a backup, or the store's log on disk before that's next compacted.

## Ready-made parts
The page uses Stet's look, data_table and its pagination, diff_view, uploads, icons, avatar, dialog, toasts, tabs and combobox. It leaves out zoomable, since a profile has one photo, which staff are shown whole, and tooltips, since the only hints are the dates on the strip of days, which a plain title gives. The people and the past lists are short lists with no columns to sort, so they aren't data tables. Nor are the enquiries, each of which has a message of up to 1,000 characters and keeps its place in line.

## Putting it online
Stet's pages are experimental.

For a hosting service, run `stet release --verify --target x86_64-linux-gnu` and then `stet deploy docker`, which adds a Dockerfile and out/backup. Ship everything in out/, and give it these settings. `stet doc DEPLOY BACKUPS` has the rest.
- HOST=0.0.0.0 serves other machines, and PORT is 8080 by default. HOSTS lists the names that people call it by, separated by commas, such as notes.example.com or a router's nas.lan or nas.fritz.box. The server refuses any other, apart from an address or a local name such as localhost.
- STET_BEHIND_PROXY=https says that a proxy in front of it handles TLS. With no proxy, as on a local network, set it to `none`. Passwords and cookies then travel unencrypted.
- DATA is the folder that it saves in, which has to be on a disk that lasts. After the first start, set DATA_THERE=1, so that it won't start empty if that disk is missing. Back it up with `out/backup --from FOLDER --to NEW_FOLDER`, and never with cp.
- ADMIN_EMAIL and ADMIN_PASSWORD add an admin. Use an address that's yours, since its mail can reset the password. If no admin can sign in, a new address adds another.
- SMTP is the mail relay's HOST:PORT, and SMTP_LOGIN is user:password@HOST if it needs a login. MAIL_FROM is the sender's address, and SITE_URL is where a mail's links lead.

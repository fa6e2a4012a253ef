# Notes

## Open questions
The brief leaves these open. Each says what the app does today. The first four can do harm, so please settle them before a release.

- **Should a bond that's made after the day's list change who is featured?** The new partner is shown beside a featured animal, and isn't counted, so staff could give a favorite a free turn each day. Ending a featured pair's bond gives them a card each, which is one more than the places. A new pair could instead drop out of the featured until tomorrow, which would cost the featured one its turn.
- **Should part of a day count as a whole turn?** It does. A list that's confirmed at 23:58 uses up its animals' turns, and so does a hold just after confirming, which leaves the place empty. An animal whose hold ends just after confirming gets no share for that day. Turns could instead be counted by the hour.
- **Should a change of time zone take effect at once?** It does. A list belongs to a date, so the change can end the current list early, allow a second within minutes, or put the next one back. It could instead wait until both zones are on the same date.
- **Should the server trust the page to clean a photo?** It does. The page shrinks a photo and leaves out where it was taken, but a team member who calls the server directly can send up to 4 MB with anything hidden in it, which visitors get once it's released. Nor is there a limit on how many are stored. The server could redraw each one, and have a quota.
- **Does a bonded pair take one featured place or two?** One. They share a card, and each is counted as featured. With two, a pair who were next in line would be passed over whenever one place was left.
- **Whose record decides a pair's turn?** That of the one who is further behind, so a bond never costs an animal its turn.
- **When is an animal "available" on a day?** When visitors could see it at the moment that day's list was confirmed. A day with no confirmed list counts for nobody, since there were no places to share.
- **May staff change the proposed list?** No, they only confirm it. An animal who shouldn't be featured goes on hold.
- **Can anyone become a volunteer?** No, staff invite them, since volunteers can see animals who are on hold.

## Rules that always hold
| Who | May see | May do |
|-|-|-|
| A visitor, with no account | The released profiles of available animals, with today's featured ones first | Nothing |
| A volunteer | Every animal, its history, its turns and each day's list | Write and edit any profile, and send it to staff |
| Staff | Also the private notes on holds and adoptions, and the team's addresses | Also release profiles, record holds, adoptions and bonds, confirm today's list, and invite volunteers |
| An admin | The same as staff | Also change the shelter's settings, and give roles |

1. Visitors only see words and photos that staff have released. What they read of an animal only changes when staff press Release on that version. No edit is released as it's saved, and the animal's history records each release.
2. An animal who is on hold, has been adopted or has left is hidden from visitors, and is only shown again after staff press End hold for that animal.
3. Bonded animals appear together or not at all.
4. A bond joins exactly two animals, who leave the shelter together.
5. Featured places go to those who are furthest behind their fair share.
6. An animal's share only grows on days when it was available, and by the same amount as everyone else's.
7. A day has at most one list, however many people confirm it at once. It's confirmed on that day, and never changes.
8. Staff only ever confirm the list, or release the profile, that they were shown.
9. Only staff release profiles, record holds, adoptions and bonds, and confirm lists.
10. Only staff can read the private notes.
11. An animal's record is never deleted, and its history has each change to its status or its bond.

## Other rules that a user would notice
- Nobody is featured between the shelter's midnight and the day's confirmation.
- A tie goes to whoever has waited longest for a turn, and then to whoever was added first. An animal who has never had a turn has waited longest, even if it's new. A pair counts as having waited as long as either of them has. Each day's share is rounded down to a millionth of a day before that.
- A newcomer starts level. An animal who comes back from a hold or an adoption keeps its balance.
- The animals who aren't featured are listed with the furthest behind first, and then in the order they were added. A search also finds the featured ones.
- An animal's last turn is the latest date that it was featured on, whichever list was confirmed last.
- A hold lasts until staff end it. Its date only puts a reminder on the Today screen.
- A pair's card has each animal's name above its own facts and headline.
- A hold on one of a pair, or its unreleased profile, hides both, and neither's share grows.
- An adoption, a departure or a return applies to both of a pair. To move just one, staff end the bond first. An adoption or a departure takes the place of any hold.
- Every return starts on hold as "Just returned", to be checked on the shelter's date at the return. Each of a pair gets its own hold, and the history shows the return and the hold. It's an ordinary hold, and staff may choose that reason for any other.
- A hold, an adoption, a return or a change of bond is refused if the animal has had one of those since the screen showed it, even one that was undone.
- A profile needs a headline and a story before it's sent for review or released. Staff may release their own.
- Edits to a released profile, including its photo, wait for staff, who release them, send them back or discard them.
- Before a release, staff are shown every field that's new or changed, and a new photo with nothing cropped. Visitors' pages crop it, but they can fetch all of it.
- The samples come already released, which is why they only go in an empty shelter.
- A duplicate is recorded as "Left another way".
- Staff can erase a private note. One on a pair's adoption or departure is on both their records, and is erased from both.
- Staff can disable a volunteer, and can enable any volunteer, even one whom an admin disabled.

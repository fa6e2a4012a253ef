# Notes

## Open questions
The brief leaves these open. Each says what the app does today.

- **Does a bonded pair take one featured place or two?** One. They share a card, and each is counted as featured. With two, a pair who were next in line would be passed over whenever one place was left.
- **Whose record decides a pair's turn?** That of the one who is further behind, so a bond never costs an animal its turn.
- **When is an animal "available" on a day?** When visitors could see it at the moment that day's list was confirmed. A day with no confirmed list counts for nobody, since there were no places to share.
- **May staff change the proposed list?** No, they only confirm it. An animal who shouldn't be featured goes on hold.
- **Can anyone become a volunteer?** No, staff invite them, since volunteers can see animals who are on hold.

## Rules that always hold
| Who | May see | May do |
|-|-|-|
| A visitor, with no account | The released profiles of available animals, with today's featured ones first | Nothing |
| A volunteer | Every animal, its history, its turns and each day's list | Write and edit any profile, and send it to staff |
| Staff | Also the private notes on holds and adoptions, and the team's addresses | Also release profiles, record holds, adoptions and bonds, confirm today's list, and invite volunteers |
| An admin | The same as staff | Also change the shelter's settings, and give roles |

1. Visitors only see words and photos that staff have released.
2. An animal who is on hold, has been adopted or has left is hidden from visitors.
3. Bonded animals appear together or not at all.
4. A bond joins exactly two animals, who leave the shelter together.
5. Featured places go to those who are furthest behind their fair share.
6. An animal's share only grows on days when it was available, and by the same amount as everyone else's.
7. A day has at most one list, however many people confirm it at once. It's confirmed on that day, and never changes.
8. Staff only ever confirm the list, or release the profile, that they were shown.
9. Only staff release profiles, record holds, adoptions and bonds, and confirm lists.
10. Only staff can read the private notes.

# Notes

## Open questions
- **Is a redraw a way of moving earlier?** The spec only speaks of a game that moves. But swapping two games' teams, or canceling a game and adding it again, would catch a team out just the same. So those need the teams' agreement too (rule 5).
- **May an organizer agree for a team,** as when its captain says yes at the bar? We assume not. So a game can't move earlier while a team that could play in it has no captain.
- **Can a game end level?** We assume not, since its winner and loser have to go somewhere. A tie is settled on the ice.

## Who may see and do what
| Who | Sees | Does |
|-|-|-|
| Anyone, with no account | The published draw, the results, each team's next games, the announcements and past tournaments | Creates an account |
| A captain | Also the requests to their own team, its answers, and how many teams have agreed | Accepts or declines for their own team |
| An organizer | Also the draft, who the captains are, and every answer | Enters teams, names captains, drafts, asks, publishes, records results and invites people |
| An admin | The same | Also makes other people organizers or admins |

## Rules that must always hold
1. However the remaining games turn out, the published draw never has a team in two games at once, against itself, or with less than the set rest between games.
2. No strip holds two published games at once.
3. No published game starts before the games that its teams come from.
4. A game never moves earlier than announced unless every team that could play in it has agreed to that very time.
5. Nobody is caught out in another way. A team that a redraw puts into a game has to agree, unless that game is no earlier than everything announced so far. A corrected result can't put a team into a game that was brought forward without it.
6. Only a team's captain answers for it. Once a draw is out, nobody can make themselves a captain.
7. Only an organizer changes the teams, the draft, the published draw or a result.
8. A game that has a result stays as it was played, with the same teams.
9. Only organizers see the draft. A team's answer, and its reason, are seen only by its captain and the organizers.
